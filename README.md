# coldhold

A library for C that finds the unbroken periods in which all of a fruit shipment's probes stayed cold enough.
