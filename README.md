# explain-quota

Enforces nested processor quotas on simulated cores, and shows why a service stalls even though its
average use is below its limit.
