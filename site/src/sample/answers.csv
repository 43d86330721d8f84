Name,Class,Q1,Q2,Q3,Q4,Q5,Q6,Q7,Q8,Q9,Q10,Q11,Q12,Q13,Q14,Q15,Q16,Q17,Q18,Q19,Q20
Aisha Rahman,September,B,C,A,D,A,A,C,C,D,B,A,B,A,C,A,A,B,B,C,D
Ben Kowalski,September,B,C,A,D,A,A,C,C,D,B,A,B,A,C,D,A,B,A,C,D
Carla Mendes,September,B,C,A,D,A,A,C,C,D,B,A,B,A,C,D,A,B,A,B,D
Dev Patel,September,B,C,A,D,C,A,C,C,D,B,A,B,A,C,D,A,B,A,C,D
Elsie Tran,September,B,C,A,D,C,A,C,C,D,B,A,B,A,C,D,A,B,A,C,D
Farid Haddad,September,B,D,A,D,D,A,C,C,D,B,A,C,A,C,B,A,B,-,C,D
Grace Okafor,September,B,C,A,D,A,A,C,C,D,B,D,B,A,C,C,A,B,A,C,D
Hamish Reid,September,C,C,A,D,A,A,B,C,D,C,B,B,A,C,D,A,B,A,C,A
Ines Duarte,September,B,C,A,C,A,A,A,C,D,B,A,B,A,C,D,A,B,A,C,C
Jarrah Wilson,September,B,C,A,D,A,A,B,C,D,B,D,B,A,C,D,A,B,B,C,B
Kenji Mori,September,C,A,A,D,A,A,B,C,D,B,A,B,A,A,D,A,C,A,C,D
Lena Fischer,September,B,C,A,D,A,A,C,C,D,B,A,B,A,C,C,A,B,A,B,D
Mateo Rojas,October,C,C,A,D,A,A,C,C,D,B,A,B,A,A,C,A,B,-,C,D
Nadia Petrov,October,B,C,A,D,A,A,C,C,D,B,A,B,A,C,D,A,B,A,C,D
Owen Price,October,B,C,A,D,C,A,C,C,D,B,A,B,A,C,D,D,B,A,C,D
Priya Nair,October,B,D,A,D,A,A,C,C,D,D,D,B,A,C,D,A,B,C,C,D
Quinn Murphy,October,B,C,A,D,A,A,C,C,D,B,A,B,A,C,D,D,B,B,D,D
Rosa Quispe,October,B,C,A,D,C,A,C,C,D,B,A,B,A,C,D,A,A,B,C,D
Sione Tuala,October,A,D,A,D,A,B,C,C,D,B,A,B,A,C,D,A,B,A,C,B
Tess Lindqvist,October,B,C,A,D,C,A,C,C,D,B,A,D,A,C,D,A,B,A,C,D
Umar Farouk,October,B,C,A,D,A,A,C,C,D,B,A,C,A,C,D,A,B,A,C,D
Vera Novak,October,B,C,A,D,A,A,C,C,D,B,A,A,A,C,D,A,B,A,C,D
Wiremu Parata,October,B,C,A,D,C,A,C,C,D,B,B,B,A,C,D,A,B,A,C,D
Ximena Soto,October,B,C,A,D,A,A,C,C,D,B,A,B,A,B,D,A,B,A,B,D
Yusuf Demir,November,B,C,A,D,C,A,C,C,D,B,A,B,A,A,D,D,B,A,C,D
Zoe Clarke,November,B,B,A,D,A,A,C,C,D,A,A,B,A,C,D,A,B,-,C,D
Arjun Singh,November,B,C,A,D,A,A,C,C,D,B,A,A,A,C,D,A,B,A,C,D
Bronwyn Hale,November,B,C,A,D,A,A,C,C,D,B,A,B,A,C,D,A,B,A,C,D
Chidi Eze,November,B,C,A,D,C,A,C,C,D,B,A,B,A,C,D,D,B,A,C,D
Dana Whitlock,November,D,C,A,D,A,B,C,C,D,B,A,B,A,C,D,D,B,A,A,D
Emil Berg,November,B,C,A,D,A,A,D,C,D,B,A,A,A,C,D,A,B,A,C,D
Fatima Noor,November,B,C,A,D,C,A,C,C,D,B,A,B,A,C,D,A,B,A,C,D
Gus Brennan,November,B,C,A,D,C,A,C,C,D,B,A,B,A,C,D,A,B,A,C,D
Hana Kim,November,B,C,A,D,A,A,A,C,D,C,B,A,A,C,C,D,B,A,C,A
Ivan Horvat,November,B,C,A,D,A,A,C,C,D,B,D,A,A,C,C,D,B,A,C,D
Jodie Marsh,November,B,C,A,D,A,A,A,C,D,B,A,C,A,A,A,D,D,-,C,D
Kofi Mensah,December,B,D,A,D,A,A,C,C,D,D,A,B,A,C,A,D,B,A,A,B
Lucia Bruno,December,A,C,A,D,A,A,C,C,D,B,A,B,A,C,D,D,B,A,C,B
Mick Dwyer,December,B,C,A,D,A,A,C,C,D,B,A,C,A,C,D,D,B,A,C,D
Noor Aziz,December,B,C,A,D,A,A,C,C,D,B,A,B,A,C,D,D,B,A,C,D
Oscar Lund,December,B,C,A,D,C,A,C,C,D,B,A,B,A,C,D,D,B,A,C,D
Pia Santos,December,B,C,A,D,A,A,C,C,D,A,A,B,A,C,D,D,B,A,C,D
Rhys Morgan,December,B,A,A,D,A,A,C,C,D,B,A,B,A,C,D,D,B,A,C,D
Sanaa Idris,December,D,C,A,D,C,A,C,C,D,D,A,B,A,C,D,D,B,A,C,C
Thabo Dlamini,December,B,C,A,D,C,A,C,C,D,B,A,A,A,C,D,A,B,A,C,D
Una Kelly,December,B,D,A,D,A,B,C,C,D,B,A,B,A,C,D,D,B,A,C,D
Victor Chen,December,B,C,A,D,A,A,C,C,D,B,A,A,A,C,D,D,B,A,C,A
Willa Ross,December,D,C,A,D,A,A,C,C,D,B,A,B,A,C,D,D,B,A,D,D
