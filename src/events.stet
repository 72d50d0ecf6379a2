// What the kernel says as it runs. Every part of the report is worked out from these.
import ./units { Micros }

// When a period ends, its stalls come first, then its stranded slices, and then the period itself.
// A stall that ends early comes by itself.
pub type Event =
  | ran(Run)
  | stalled(Stall)
  | stranded(StrandedSlice)
  | period(Period)
  | request(Request)

// A task of the group had the core.
pub data Run { group: Size, core: Size, from: Micros, until: Micros }

// The group was parked on a core, because `by`, which is itself or an ancestor, was dry.
pub data Stall {
  group: Size,
  core: Size,
  by: Size,
  from: Micros,
  until: Micros,
  ended_early: Bool = false,  // A core handed time back, so it didn't wait for the refill.
}

// A core's slice went unused to the end of a period in which its group ran dry elsewhere.
pub data StrandedSlice { group: Size, core: Size, at: Micros, time: Micros }

// One period of a group that has a quota. The end of the run may have cut it short.
pub data Period { group: Size, used: Micros, stranded: Micros, trips: Size, ran_dry: Bool }

// A request that has finished, or that hadn't when the run ended.
pub data Request {
  group: Size,
  core: Size,
  arrived: Micros,
  ended: Micros,
  is_finished: Bool,
  running: Micros,
  throttled: Micros,
  stranded: i128,  // what other cores left unused, in the periods whose end it had to wait for
} where running + throttled <= ended - arrived

pub fn Request.latency(self) -> Micros { @ended - @arrived }

// The time that it spent behind other requests, of its own group or another.
pub fn Request.queued(self) -> Micros { @latency() - @running - @throttled }
