kind,name
student,Di
student,Cy
student,Ed
student,Ann
student,Bo
project,Gossip
project,Raft
project,Clocks
project,Paxos
