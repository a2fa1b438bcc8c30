From ann@office.example Mon Jan  4 09:12:00 2027
From: Ann Lee <ann@office.example>
Date: Mon, 4 Jan 2027 09:12:00 +0000
Subject: This year's standing orders

Please set these up.

New order: rent
Payee: Acme Lettings
Amount: GBP 1,250.00
Schedule: monthly on the 31st

New order: paper
Payee: Quire Supplies
Amount: GBP 80.50
Schedule: every second Friday

New order: insurance
Payee: Safe & Sound
Amount: GBP 312
Schedule: quarterly on the 15th

Thanks,
Ann

From accounts@acme.example Tue Jan  5 14:30:00 2027
From: Acme Lettings <accounts@acme.example>
Date: Tue, 5 Jan 2027 14:30:00 +0000
Subject: Rent review

Change order: rent
Amount: GBP 1,300.00
Effective: 2027-03-01

From ann@office.example Wed Jan  6 10:05:00 2027
From: Ann Lee <ann@office.example>
Date: Wed, 6 Jan 2027 10:05:00 +0000
Subject: Going paperless

Cancel order: paper
Effective: 2027-02-10

