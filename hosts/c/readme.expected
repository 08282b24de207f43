Completed at hour 336
Events: 2
Holds: 1
Holds: 1
Bytes left: 0
