// Every request as a line of CSV, for other tools to read. A group's name never needs quoting.
import ./kernel
import ./scenario { Scenario }

const header =
  "group,core,arrived_us,latency_us,running_us,throttled_us,queued_us,stranded_us,finished\n"

// Writes each line as its request ends, so that none has to be kept.
pub fn write<E>(scenario: Scenario, add: fn([u8]) fails E) {
  add(header)
  var line = ""
  _ = kernel.run(scenario, event => {
    :request(request) = event else return
    line.clear()
    line.add("{scenario.groups[request.group].name},{request.core},{request.arrived},")
    line.add("{request.latency()},{request.running},{request.throttled},{request.queued()},")
    line.add("{request.stranded},{request.is_finished}\n")
    add(line)
  })
}
