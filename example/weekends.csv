from,to,transfer,help_desk
2027-03-06,,50GB,4
2027-03-13,2027-04-03,85GB,5
