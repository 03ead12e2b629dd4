# bob crashes while ann is still leading the recovery from its own crash.
workers ann bob cy
bob sends m1 to cy
cy receives m1
bob saves b1
cy saves c1
ann sends m2 to bob
bob sends m3 to cy
cy receives m3
ann saves a1
ann crashes, bob crashes after 6
bob receives m2
