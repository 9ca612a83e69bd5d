from,transfer,help_desk
2027-03-06,57GB,28
2027-03-13,1016GB,22
2027-03-20,17GB,22
2027-03-27,119GB,24
2027-04-03,22GB,26
2027-04-10,208GB,14
2027-04-17,439GB,23
2027-04-24,288GB,18
2027-05-01,312GB,21
2027-05-08,53GB,24
2027-05-15,21GB,21
2027-05-22,319GB,21
