1970-01-01T00:00:00.000Z  Ann entered Ann's score for 896: 5
1970-01-01T00:00:00.000Z  Ann entered Ann's score for 968: 0.000001
Judge  Code  Score     Group  Sample
Ann    124             A      Assam
Ann    896   5         C      Keemun
Ann    968   0.000001  B      Ceylon
Ann    466             A      Assam
Bo     853             C      Keemun
Bo     992             A      Assam
Bo     140             C      Keemun
Bo     642             B      Ceylon
