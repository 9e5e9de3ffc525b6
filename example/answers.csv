id,answer
household-75e723ab9b,together
name-e75bfe2531,1
name-66283ff963,1
