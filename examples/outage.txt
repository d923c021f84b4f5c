# West is down for ten seconds. Stop the run before then to see what's stuck.
districts north east west
dispatchers ana ben

at 0ms   crash west
at 0ms   cover m1 from ana to north west: High Moor
at 100ms cover m2 from ben to north east: Mill Road
at 10s   restart west
