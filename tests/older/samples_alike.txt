Judge  Code  Score  Group  Sample
Ann    992          A      4
Ann    925          G      Lot İ
Ann    247          B      6
Ann    343          F      5
Ann    968          C      8
Ann    124          E      İpek
Ann    474          D      9
Ann    255          H      7
Ann    095          I      ipek
