1970-01-01T00:00:00.000Z  Ayşe Yıldız took the filling list
1970-01-01T00:00:00.000Z  AYŞE YILDIZ took the labeling list
Judge  Code  Score  Group  Sample
Ann    992          A      Keemun
Ann    925          C      Ceylon
Ann    247          B      Assam
Ann    343          C      Ceylon
Bo     968          A      Keemun
Bo     124          C      Ceylon
Bo     474          B      Assam
Bo     255          A      Keemun
