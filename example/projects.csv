project,supervisor,minimum,places
Raft,Lynch,1,2
Paxos,Lynch,0,2
Gossip,Liskov,2,3
Clocks,Liskov,2,2
