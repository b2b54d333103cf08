Page,Break,Parent,Decision,Reviewer,Reason,Private,Title,Date,From,To,Custodian
REV-0101,Y,,Produce,Okafor,,,Refit of the MV Skerry: signed contract,2025-02-03,Tom Brandt,Ines Carvalho,Ines Carvalho
REV-0102,,,Produce,Okafor,,,,,,,
REV-0103,Y,REV-0101,Produce,Okafor,,,Refit contract.pdf,2025-02-03,Tom Brandt,,Ines Carvalho
REV-0104,,,Produce,Okafor,,,,,,,
REV-0105,,,Produce,Okafor,,,,,,,
REV-0106,,,Produce,Okafor,,,,,,,
REV-0107,,,Produce,Okafor,,,,,,,
REV-0108,,,Produce,Okafor,,,,,,,
REV-0109,,,Produce,Okafor,,,,,,,
REV-0110,,,Produce,Okafor,,,,,,,
REV-0111,,,Produce,Okafor,,,,,,,
REV-0112,,,Produce,Okafor,,,,,,,
REV-0113,,,Produce,Okafor,,,,,,,
REV-0114,,,Produce,Okafor,,,,,,,
REV-0115,,,Produce,Okafor,,,,,,,
REV-0116,,,Produce,Okafor,,,,,,,
REV-0117,Y,REV-0101,Produce,Okafor,,,Schedule of works.xlsx,2025-01-29,Pavel Novak,,Ines Carvalho
REV-0118,,,Produce,Okafor,,,,,,,
REV-0119,,,Produce,Okafor,,,,,,,
REV-0120,,,Produce,Okafor,,,,,,,
REV-0121,Y,,Produce,Okafor,,,Dry dock dates,2025-02-17,Pavel Novak,Ines Carvalho,Ines Carvalho
REV-0122,Y,,Leave out,Okafor,,,Lunch on Friday?,2025-02-19,Jon Aske,Ines Carvalho,Ines Carvalho
REV-0123,Y,,Produce,Reyes,,,Hull survey results,2025-03-11,Hana Lindqvist,Ines Carvalho; Jon Aske,Ines Carvalho
REV-0124,,,Produce,Reyes,,,,,,,
REV-0125,Y,REV-0123,Produce,Reyes,,,Hull survey report.pdf,2025-03-10,Hana Lindqvist,,Ines Carvalho
REV-0126,,,Produce,Reyes,,,,,,,
REV-0127,,,Produce,Reyes,,,,,,,
REV-0128,,,Produce,Reyes,,,,,,,
REV-0129,,,Produce,Reyes,,,,,,,
REV-0130,,,Produce,Reyes,,,,,,,
REV-0131,,,Produce,Reyes,,,,,,,
REV-0132,,,Produce,Reyes,,,,,,,
REV-0133,,,Produce,Reyes,,,,,,,
REV-0134,Y,REV-0123,Leave out,Reyes,,,Company logo.png,2025-03-11,,,Ines Carvalho
REV-0135,Y,,Withhold,Okafor,Legal advice,Title,Can we end the contract for delay?,2025-04-02,Ines Carvalho,Mira Sethi (counsel),Ines Carvalho
REV-0136,,,Withhold,Okafor,Legal advice,,,,,,
REV-0137,,,Withhold,Okafor,Legal advice,,,,,,
REV-0138,Y,REV-0135,Withhold,Okafor,Legal advice,Title,Draft notice of termination.docx,2025-04-02,Mira Sethi (counsel),,Ines Carvalho
REV-0139,,,Withhold,Okafor,Legal advice,,,,,,
REV-0140,,,Withhold,Okafor,Legal advice,,,,,,
REV-0141,,,Withhold,Okafor,Legal advice,,,,,,
REV-0142,,,Withhold,Okafor,Legal advice,,,,,,
REV-0143,Y,,Produce,Okafor,,,Board minutes for April,2025-04-09,Jon Aske,,Jon Aske
REV-0144,,,Produce,Okafor,,,,,,,
REV-0145,,,Produce,Okafor,,,,,,,
REV-0146,,,Withhold,Reyes,Legal advice,,,,,,
REV-0147,,,Withhold,Reyes,Legal advice,,,,,,
REV-0148,,,Produce,Okafor,,,,,,,
REV-0149,Y,,Produce,Reyes,,,FW: Propeller shaft readings,2025-04-15,Jon Aske,Ines Carvalho,Jon Aske
REV-0150,Y,REV-0149,Produce,Reyes,,,Propeller shaft readings,2025-04-14,Pavel Novak,Jon Aske,Jon Aske
REV-0151,,,Produce,Reyes,,,,,,,
REV-0152,Y,REV-0150,Produce,Reyes,,,Alignment readings.xlsx,2025-04-14,Pavel Novak,,Jon Aske
REV-0153,,,Produce,Reyes,,,,,,,
REV-0154,,,Produce,Reyes,,,,,,,
REV-0155,,,Produce,Reyes,,,,,,,
REV-0156,,,Produce,Reyes,,,,,,,
REV-0157,Y,,Produce,Okafor,,,Invoice 2291 is overdue,2025-04-30,Tom Brandt,Jon Aske,Jon Aske
REV-0158,,,Produce,Okafor,,,,,,,
REV-0159,Y,,Withhold,Reyes,Legal advice,Title; To,Our weak points on the shaft,2025-05-06,Mira Sethi (counsel),Ines Carvalho; Jon Aske,Jon Aske
REV-0160,,,Withhold,Reyes,Legal advice,,,,,,
REV-0161,Y,REV-0159,Produce,Reyes,,,Yard progress chart.pdf,2025-05-01,Pavel Novak,,Jon Aske
REV-0162,,,Produce,Reyes,,,,,,,
REV-0163,,,Produce,Reyes,,,,,,,
REV-0164,Y,,Produce,Okafor,,,Sea trial log,2025-05-20,Hana Lindqvist,,Hana Lindqvist
REV-0165,,,Produce,Okafor,,,,,,,
REV-0166,,,Produce,Okafor,,,,,,,
REV-0167,,,Produce,Okafor,,,,,,,
REV-0168,,,Produce,Okafor,,,,,,,
REV-0169,,,Produce,Okafor,,,,,,,
REV-0170,,,Produce,Okafor,,,,,,,
REV-0171,,,Produce,Okafor,,,,,,,
REV-0172,Y,,Leave out,Okafor,,,Office party photos,2025-05-23,Jon Aske,Hana Lindqvist,Hana Lindqvist
REV-0173,,,Leave out,Okafor,,,,,,,
REV-0174,Y,REV-0172,Leave out,Okafor,,,Photos.pdf,2025-05-23,Jon Aske,,Hana Lindqvist
REV-0175,,,Leave out,Okafor,,,,,,,
REV-0176,,,Leave out,Okafor,,,,,,,
REV-0177,Y,,Produce,Okafor,,,Injury on the car deck,2025-05-27,Hana Lindqvist,Ines Carvalho,Hana Lindqvist
REV-0178,Y,REV-0177,Withhold,Okafor,Personal data,Title; From,Medical report on D. Moray.pdf,2025-05-26,Dr Elin Foss,,Hana Lindqvist
REV-0179,,,Withhold,Okafor,Personal data,,,,,,
REV-0180,,,Withhold,Okafor,Personal data,,,,,,
REV-0181,,,Withhold,Okafor,Personal data,,,,,,
REV-0182,Y,,Produce,Reyes,,,Site diary for week 22,2025-05-30,Hana Lindqvist,,Hana Lindqvist
REV-0183,,,Produce,Reyes,,,,,,,
REV-0184,,,,,,,,,,,
REV-0185,,,,,,,,,,,
REV-0186,Y,REV-0087,Produce,Okafor,,,Paint specification.pdf,2025-03-04,Pavel Novak,,Hana Lindqvist
REV-0187,,,Produce,Okafor,,,,,,,
REV-0188,,,Produce,Okafor,,,,,,,
REV-0189,Y,REV-0157,Produce,Okafor,,,Invoice 2291.pdf,2025-03-31,Tom Brandt,,Jon Aske
REV-0190,,,Produce,Okafor,,,,,,,
REV-0191,Y,,Produce,Okafor,,,Summer timetable canceled,2025-06-04,Ines Carvalho,Tom Brandt,Ines Carvalho
REV-0192,,,Produce,Okafor,,,,,,,
REV-0193,Y,REV-0191,Produce,Okafor,,,Lost bookings.xlsx,2025-06-03,Jon Aske,,Ines Carvalho
REV-0194,,,Produce,Okafor,,,,,,,
REV-0195,,,Redact,Okafor,Personal data,From,,,,,
REV-0196,,,Redact,Okafor,Personal data,From,,,,,
REV-0197,,,Produce,Okafor,,,,,,,
REV-0198,,,Produce,Okafor,,,,,,,
REV-0199,Y,,Withhold,Reyes,Work product,From,Expert notes on the vibration,2025-06-12,Prof. Adaeze Obi,Mira Sethi (counsel),Ines Carvalho
REV-0200,,,Withhold,Reyes,Work product,,,,,,
REV-0201,,,Withhold,Reyes,Work product,,,,,,
REV-0202,,,Withhold,Reyes,Work product,,,,,,
REV-0203,,,Withhold,Reyes,Work product,,,,,,
REV-0204,,,Withhold,Reyes,Work product,,,,,,
REV-0205,,,Withhold,Reyes,Work product,,,,,,
REV-0206,Y,,Produce,Okafor,,,Notice of defects,2025-06-20,Ines Carvalho,Tom Brandt,Ines Carvalho
REV-0207,,,Produce,Okafor,,,,,,,
REV-0208,,,Produce,Okafor,,,,,,,
