# Dividing the Garden Border

An HTTP service that cuts a long shared flower bed into one unbroken stretch per household.
So far, a steward can sign up and mark out a bed.
