id,answer
household-75e723ab9b,together
name-3f1036e5f7,1
name-66283ff963,1
