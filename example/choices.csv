student,1,2,3
Ann,Raft,Gossip
Bo,Raft,Gossip
Cy,Raft,Gossip
Di,Clocks,Raft,Gossip
Ed,Paxos,Raft
