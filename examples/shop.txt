# Three services on one machine. None comes near its limit on average, but two of them stall.
cores 12
duration 2s

group shop quota=600ms period=100ms

# Each burst needs more than a period's quota.
group shop/search quota=100ms
burst shop/search requests=8 work=20ms at=20ms every=500ms cores=0-3

# Each burst needs half the quota, but the first 8 cores to wake borrow all of it.
group shop/api quota=40ms
burst shop/api requests=10 work=2ms at=10ms every=200ms cores=2-11

# This one shares their cores, and isn't held up when they're throttled.
group mail quota=100ms
burst mail requests=20 work=250us every=10ms cores=2-3
