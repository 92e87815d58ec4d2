supervisor,student,rank
Lynch,Ann,1
Lynch,Bo,3
Lynch,Cy,2
Lynch,Di,4
Lynch,Ed,5
Liskov,Ann,1
Liskov,Bo,1
Liskov,Cy,1
Liskov,Di,1
