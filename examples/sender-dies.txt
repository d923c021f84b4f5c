# Ana's request only reaches north before she goes down for good. North takes over.
districts north east west
dispatchers ana
delay 10ms

at 0ms cut ana east
at 0ms cover m1 from ana to north east: Mill Road
at 5ms crash ana
