// Finds the unbroken periods in which all of a fruit shipment's probes stayed cold enough.
