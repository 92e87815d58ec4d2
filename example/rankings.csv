supervisor,student,rank
Lynch,Ann,1
Lynch,Bo,2
Lynch,Cy,2
Lynch,Di,3
Lynch,Ed,4
Liskov,Ann,1
Liskov,Bo,1
Liskov,Cy,1
Liskov,Di,1
