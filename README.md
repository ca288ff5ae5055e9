# Can These Jobs Run Together

A UDP server that checks a proposed offshore job against the work that's already open. So far it only records work.
