user,mailbox,uses_per_week,essential,access
ben,ana,60,yes,calendar
chloe,invoices,35,yes,
dev,invoices,20,,
ana,invoices,4,,
erin,sales,45,,send as
farid,sales,30,,
ben,sales,0.25,,
chloe,sales,2,,read only
