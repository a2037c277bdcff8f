code,title,term,instructor,email,size,level,compulsion,overall_1,overall_2,overall_3,overall_4,overall_5,teaching_1,teaching_2,teaching_3,teaching_4,teaching_5,organization_1,organization_2,organization_3,organization_4,organization_5,feedback_1,feedback_2,feedback_3,feedback_4,feedback_5
BIO 101,Cells and Organisms,Spring 2026,Henrik Lund,henrik@example.com,large,introductory,required,7,28,83,75,16,6,29,81,67,26,1,26,74,79,29,18,74,78,36,3
BIO 220,Ecology,Spring 2026,Ada Okafor,ada@example.com,medium,intermediate,required,0,2,13,17,17,2,5,22,17,3,0,1,14,16,18,0,9,18,16,6
BIO 340,Field Methods in Marine Biology,Spring 2026,Henrik Lund,henrik@example.com,small,advanced,elective,0,0,2,8,3,0,1,1,5,6,0,1,4,3,5,0,0,1,5,7
BIO 101,Cells and Organisms,Fall 2026,Ada Okafor,ada@example.com,large,introductory,required,2,13,44,56,21,2,14,46,58,16,4,25,44,47,16,1,16,30,59,30
BIO 120,Life on a Changing Planet,Fall 2026,Mei Tanaka,mei@example.com,medium,introductory,elective,0,1,9,20,27,0,1,17,18,21,0,2,16,25,14,0,5,13,26,13
BIO 201,Genetics,Fall 2026,Henrik Lund,henrik@example.com,large,intermediate,required,1,9,46,77,55,2,16,54,74,42,0,4,39,78,67,1,10,63,70,44
BIO 220,Ecology,Fall 2026,Mei Tanaka,mei@example.com,medium,intermediate,required,0,4,18,30,16,1,6,27,20,14,1,2,10,31,24,1,7,21,32,7
BIO 260,Animal Behavior,Fall 2026,Ada Okafor,ada@example.com,medium,intermediate,elective,0,1,5,21,20,0,2,9,17,19,1,4,17,16,9,0,1,10,16,20
BIO 301,Molecular Biology,Fall 2026,Mei Tanaka,mei@example.com,medium,advanced,required,0,4,15,30,20,0,1,10,22,36,0,2,8,25,34,0,1,8,25,35
BIO 340,Field Methods in Marine Biology,Fall 2026,Ada Okafor,ada@example.com,small,advanced,elective,0,0,4,5,1,0,1,2,4,3,0,0,1,3,6,0,1,2,6,1
BIO 370,Evolution of Development,Fall 2026,Mei Tanaka,mei@example.com,small,advanced,elective,0,1,0,8,6,0,1,4,5,5,0,2,2,6,5,0,0,7,6,2
BIO 501,Research Design in Biology,Fall 2026,Ada Okafor,ada@example.com,small,graduate,required,0,0,2,7,12,0,1,4,7,9,0,0,5,7,9,0,3,7,7,4
ECON 101,Principles of Microeconomics,Spring 2026,Priya Nair,priya@example.com,large,introductory,required,3,23,52,92,50,2,10,40,88,80,2,12,64,90,52,3,28,64,78,47
ECON 220,Econometrics,Spring 2026,Priya Nair,priya@example.com,medium,intermediate,required,2,6,12,7,4,0,4,12,10,5,0,2,10,14,5,0,7,14,5,5
ECON 340,Labor Markets,Spring 2026,Priya Nair,priya@example.com,small,advanced,elective,0,0,1,7,4,0,0,2,6,4,0,0,0,4,8,0,1,1,6,4
ECON 101,Principles of Microeconomics,Fall 2026,Rafael Ortiz,rafael@example.com,large,introductory,required,0,5,32,56,42,2,1,20,61,51,0,7,31,58,39,1,3,22,48,61
ECON 120,The Economics of Everyday Life,Fall 2026,Priya Nair,priya@example.com,medium,introductory,elective,2,9,16,19,2,0,3,12,19,14,1,2,23,15,7,0,3,10,23,12
ECON 201,Macroeconomic Theory,Fall 2026,Tom Whitaker,tom@example.com,large,intermediate,required,2,15,49,90,64,0,13,69,88,50,1,6,52,90,71,7,21,79,80,33
ECON 220,Econometrics,Fall 2026,Rafael Ortiz,rafael@example.com,medium,intermediate,required,0,1,8,18,14,0,3,14,13,11,0,2,10,15,14,0,1,8,18,14
ECON 260,Money and Banking,Fall 2026,Priya Nair,priya@example.com,medium,intermediate,elective,0,2,15,19,19,2,9,18,22,4,1,2,15,20,17,0,3,18,26,8
ECON 301,Game Theory,Fall 2026,Tom Whitaker,tom@example.com,medium,advanced,required,0,2,12,9,21,0,9,11,16,8,0,1,14,16,13,0,0,7,18,19
ECON 340,Labor Markets,Fall 2026,Rafael Ortiz,rafael@example.com,small,advanced,elective,0,0,2,7,14,0,0,7,9,7,0,1,7,11,4,1,0,11,5,6
ECON 370,Economics of Migration,Fall 2026,Priya Nair,priya@example.com,small,advanced,elective,0,0,3,2,7,0,0,1,4,7,0,0,0,4,8,0,1,0,5,6
ECON 501,Advanced Microeconomic Theory,Fall 2026,Tom Whitaker,tom@example.com,small,graduate,required,0,0,1,4,5,1,1,3,4,1,0,0,0,4,6,0,1,0,5,4
HIST 101,The Modern World,Spring 2026,Kwame Mensah,kwame@example.com,large,introductory,required,0,0,26,64,85,2,19,42,78,34,1,5,52,70,47,0,10,37,65,63
HIST 220,The Historian’s Craft,Spring 2026,Kwame Mensah,kwame@example.com,medium,intermediate,required,0,2,12,11,14,0,0,10,16,13,0,2,11,11,15,1,1,17,15,5
HIST 340,Plague and Society,Spring 2026,Kwame Mensah,kwame@example.com,small,advanced,elective,0,0,0,4,10,0,0,1,4,9,0,0,3,4,7,0,0,0,4,10
HIST 101,The Modern World,Fall 2026,Miriam Adler,miriam@example.com,large,introductory,required,0,9,27,79,55,2,10,45,62,51,2,15,48,67,38,5,17,49,68,31
HIST 120,Pirates and Empires,Fall 2026,Kwame Mensah,kwame@example.com,medium,introductory,elective,0,2,11,17,10,0,3,13,11,13,0,1,5,13,21,0,3,14,16,7
HIST 201,Early Modern Europe,Fall 2026,Sofia Rossi,sofia@example.com,large,intermediate,required,0,14,48,72,31,0,9,53,63,40,1,16,37,61,50,2,8,44,71,40
HIST 220,The Historian’s Craft,Fall 2026,Miriam Adler,miriam@example.com,medium,intermediate,required,0,0,7,9,10,0,2,7,10,7,0,1,7,11,7,0,1,10,12,3
HIST 260,The Silk Roads,Fall 2026,Kwame Mensah,kwame@example.com,medium,intermediate,elective,0,1,5,7,19,1,0,5,14,12,1,0,4,14,13,0,2,9,13,8
HIST 301,Historiography,Fall 2026,Sofia Rossi,sofia@example.com,medium,advanced,required,0,0,2,9,20,0,0,4,11,16,0,1,5,9,16,1,0,5,16,9
HIST 340,Plague and Society,Fall 2026,Miriam Adler,miriam@example.com,small,advanced,elective,0,1,3,9,10,0,1,4,8,10,0,1,4,9,9,0,2,5,9,7
HIST 370,Oral History Workshop,Fall 2026,Kwame Mensah,kwame@example.com,small,advanced,elective,0,0,5,6,2,0,0,3,5,5,0,0,2,6,5,0,1,3,5,4
HIST 501,Archives and Evidence,Fall 2026,Sofia Rossi,sofia@example.com,small,graduate,required,0,1,5,8,7,0,0,2,8,11,0,0,5,11,5,0,1,2,7,11
CS 101,Introduction to Programming,Spring 2026,Leila Haddad,leila@example.com,large,introductory,required,10,53,90,29,11,10,47,83,43,10,4,31,80,57,21,13,59,87,27,7
CS 220,Computer Systems,Spring 2026,Leila Haddad,leila@example.com,medium,intermediate,required,0,8,11,27,14,0,7,16,23,14,2,6,23,20,9,0,9,18,21,12
CS 340,Compilers,Spring 2026,Leila Haddad,leila@example.com,small,advanced,elective,0,0,1,4,18,0,1,0,8,14,0,0,2,9,12,0,0,1,7,15
CS 101,Introduction to Programming,Fall 2026,Jun Park,jun@example.com,large,introductory,required,2,13,54,71,45,2,25,64,60,34,0,8,40,73,64,3,19,64,72,27
CS 120,Computing and Society,Fall 2026,Leila Haddad,leila@example.com,medium,introductory,elective,0,2,16,22,15,0,6,16,21,12,0,2,9,27,17,0,5,21,21,8
CS 201,Data Structures,Fall 2026,Owen Price,owen@example.com,large,intermediate,required,7,18,68,61,44,2,28,63,70,35,2,26,57,77,36,6,28,68,76,20
CS 220,Computer Systems,Fall 2026,Jun Park,jun@example.com,medium,intermediate,required,0,1,4,16,6,0,0,5,12,10,0,1,5,8,13,0,1,3,12,11
CS 260,Human-Computer Interaction,Fall 2026,Leila Haddad,leila@example.com,medium,intermediate,elective,1,8,17,22,6,0,7,23,16,8,0,9,9,17,19,1,7,22,17,7
CS 301,Algorithms,Fall 2026,Owen Price,owen@example.com,medium,advanced,required,0,3,8,26,32,0,0,7,23,39,0,2,16,25,26,2,4,12,24,27
CS 340,Compilers,Fall 2026,Jun Park,jun@example.com,small,advanced,elective,0,0,4,5,10,0,0,7,5,7,0,0,3,9,7,0,0,4,9,6
CS 370,Computer Graphics,Fall 2026,Leila Haddad,leila@example.com,small,advanced,elective,0,0,2,5,9,1,0,7,7,1,0,0,1,6,9,0,2,4,7,3
PSY 101,Introduction to Psychology,Spring 2026,Samuel Reyes,samuel@example.com,large,introductory,required,1,4,28,30,28,5,10,35,32,9,3,15,25,32,16,3,14,36,33,5
PSY 220,Cognition,Spring 2026,Samuel Reyes,samuel@example.com,medium,intermediate,required,0,4,16,24,18,0,13,18,22,9,2,8,26,18,8,4,19,21,11,7
PSY 340,Memory and Law,Spring 2026,Samuel Reyes,samuel@example.com,small,advanced,elective,0,0,1,6,8,0,0,0,7,8,0,0,1,6,8,0,1,2,7,5
PSY 101,Introduction to Psychology,Fall 2026,Nora Lindqvist,nora@example.com,large,introductory,required,0,4,28,44,28,0,3,30,44,27,0,8,39,40,17,1,17,33,38,15
PSY 120,The Science of Sleep,Fall 2026,Samuel Reyes,samuel@example.com,medium,introductory,elective,0,1,6,5,15,1,2,2,11,11,0,0,4,9,14,0,0,4,11,12
PSY 201,Statistics for Psychology,Fall 2026,Anika Bose,anika@example.com,large,intermediate,required,1,5,39,47,34,3,5,34,50,34,3,13,44,50,16,0,10,40,53,23
PSY 220,Cognition,Fall 2026,Nora Lindqvist,nora@example.com,medium,intermediate,required,0,8,19,22,15,0,5,17,25,17,0,3,12,27,22,0,2,15,28,19
PSY 301,Psychometrics,Fall 2026,Anika Bose,anika@example.com,medium,advanced,required,0,1,7,14,13,0,5,16,9,5,1,7,6,13,8,0,3,11,11,10
PSY 340,Memory and Law,Fall 2026,Nora Lindqvist,nora@example.com,small,advanced,elective,0,0,0,5,12,0,0,1,4,12,0,0,1,6,10,0,0,0,8,9
PSY 370,Psychology of Language,Fall 2026,Samuel Reyes,samuel@example.com,small,advanced,elective,0,1,0,7,3,0,1,3,4,3,0,0,3,3,5,0,0,3,6,2
MATH 101,Calculus I,Spring 2026,Grace Mwangi,grace@example.com,large,introductory,required,2,19,38,35,18,1,19,48,34,10,5,23,48,30,6,8,27,52,20,5
MATH 220,Probability,Spring 2026,Grace Mwangi,grace@example.com,medium,intermediate,required,0,3,3,20,44,0,0,18,24,28,0,3,17,27,23,0,2,27,29,12
MATH 340,Topology,Spring 2026,Grace Mwangi,grace@example.com,small,advanced,elective,0,0,0,2,15,0,0,0,5,12,0,0,1,4,12,0,0,0,4,13
MATH 101,Calculus I,Fall 2026,Ivan Petrov,ivan@example.com,large,introductory,required,0,15,60,65,50,1,7,35,97,50,3,14,52,70,51,2,29,62,66,31
MATH 120,Mathematics of Games,Fall 2026,Grace Mwangi,grace@example.com,medium,introductory,elective,0,3,13,17,14,1,5,15,17,9,0,3,9,24,11,0,4,13,14,16
MATH 201,Linear Algebra,Fall 2026,Elena Duarte,elena@example.com,large,intermediate,required,11,39,59,21,6,5,23,54,37,17,8,32,47,38,11,13,45,49,24,5
MATH 220,Probability,Fall 2026,Ivan Petrov,ivan@example.com,medium,intermediate,required,0,1,8,9,13,0,2,10,14,5,0,1,5,8,17,0,4,10,10,7
MATH 301,Real Analysis,Fall 2026,Elena Duarte,elena@example.com,medium,advanced,required,0,2,14,23,16,0,1,7,27,20,0,6,16,18,15,0,1,27,14,13
MATH 340,Topology,Fall 2026,Ivan Petrov,ivan@example.com,small,advanced,elective,0,0,2,2,7,0,0,3,4,4,0,0,2,3,6,0,0,1,10,0
MATH 370,Knot Theory,Fall 2026,Grace Mwangi,grace@example.com,small,advanced,elective,0,2,3,6,12,0,3,3,8,9,0,1,2,9,11,0,0,1,11,11
