1970-01-01T00:00:00.000Z  AYŞE YILDIZ overrode the split of the lists: working alone
1970-01-01T00:00:00.000Z  AYŞE YILDIZ took the filling list
Judge        Code  Score  Group  Sample
Ayşe Yıldız  992          A      Keemun
Ayşe Yıldız  925          C      Ceylon
Ayşe Yıldız  247          B      Assam
Ayşe Yıldız  343          C      Ceylon
Bo           968          A      Keemun
Bo           124          C      Ceylon
Bo           474          B      Assam
Bo           255          A      Keemun
