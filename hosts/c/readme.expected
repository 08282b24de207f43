Completed at hour 336
Events: 2
Bytes left: 0
