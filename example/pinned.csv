mailbox,size,tickets,pinned
ana,38GB,3,
ben,6GB,,
chloe,21GB,,
dev,14GB,,
invoices,30GB,0,
erin,17GB,,2027-03-13
farid,9GB,,
sales,44GB,0,
gus,12GB,,
