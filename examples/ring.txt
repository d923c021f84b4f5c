# Each pair of districts shares one request. The slow links make each district hear of its two in
# an order that would go round in a circle, if it delivered them as they came.
districts north east west
dispatchers ana ben cal
delay 10ms

at 0ms slow ana north 80ms
at 0ms slow ben east 80ms
at 0ms slow cal west 80ms
at 0ms cover m1 from ana to north east: Mill Road
at 0ms cover m2 from ben to east west: the quay
at 0ms cover m3 from cal to west north: High Moor
