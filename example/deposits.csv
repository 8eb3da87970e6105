reference,amount_cents,presented_at
DEP-1001,125000,2027-01-13T10:15:00-05:00
DEP-1002,8999,2027-01-13T14:40:00-05:00
DEP-1003,430050,2027-01-15T09:05:00-05:00
DEP-1004,61200,2027-01-15T11:30:00-05:00
DEP-1005,27500,2027-01-14T16:20:00-05:00
DEP-1006,199900,2027-01-14T16:45:00-05:00
