REV-0209,Y,REV-0121,Produce,Okafor,,,Dock booking form.pdf,2025-02-16,Pavel Novak,,Ines Carvalho
REV-0210,,,Produce,Okafor,,,,,,,
REV-0211,Y,,Produce,Reyes,,,Second sea trial,2025-07-02,Hana Lindqvist,Ines Carvalho,Hana Lindqvist
REV-0212,,,Produce,Reyes,,,,,,,
REV-0213,Y,REV-0211,Produce,Reyes,,,Vibration measurements.pdf,2025-07-01,Hana Lindqvist,,Hana Lindqvist
REV-0214,,,Produce,Reyes,,,,,,,
REV-0215,,,Produce,Reyes,,,,,,,
REV-0216,,,Produce,Reyes,,,,,,,
REV-0217,,,Produce,Reyes,,,,,,,
REV-0218,,,Produce,Reyes,,,,,,,
REV-0219,,,Produce,Reyes,,,,,,,
REV-0220,Y,,Withhold,Okafor,Legal advice,Title,What we would settle for,2025-07-08,Ines Carvalho,Mira Sethi (counsel),Ines Carvalho
REV-0221,,,Withhold,Okafor,Legal advice,,,,,,
REV-0222,,,Withhold,Okafor,Legal advice,,,,,,
REV-0223,Y,,Produce,Okafor,,,RE: What we would settle for,2025-07-09,Jon Aske,Ines Carvalho,Jon Aske
REV-0224,Y,,Produce,Okafor,,,Final account,2025-07-15,Tom Brandt,Jon Aske,Jon Aske
REV-0225,,,Produce,Okafor,,,,,,,
REV-0226,,,Produce,Okafor,,,,,,,
REV-0227,,,Produce,Okafor,,,,,,,
REV-0228,,,Produce,Okafor,,,,,,,
