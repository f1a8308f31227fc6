# Rally Service Countdown

A TCP console that plans a rally car's service stop.
