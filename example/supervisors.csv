supervisor,limit
Lynch,2
Liskov,4
