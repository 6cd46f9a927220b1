start,end,reason
