id,answer
household-75e723ab9b,together
