from,to,reason
2027-03-26,2027-04-02,quarter end
