Judge  Code  Score  Group  Sample
Işık   992          A      Keemun
Işık   925          C      Ceylon
Işık   247          B      Assam
Işık   343          C      Ceylon
IŞIK   968          A      Keemun
IŞIK   124          C      Ceylon
IŞIK   474          B      Assam
IŞIK   255          A      Keemun
