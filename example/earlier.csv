mailbox,weekend,moved
ana,2027-03-06,yes
ben,2027-03-06,yes
chloe,2027-03-13,yes
dev,2027-03-13,yes
gus,2027-03-13,
invoices,2027-03-13,yes
erin,2027-03-20,
farid,2027-03-20,
sales,2027-03-20,
