From notices@first.example Thu Jan 14 21:02:11 2027
Received: by mx.bank.example; Thu, 14 Jan 2027 16:02:11 -0500
From: notices@first.example
To: returns@bank.example
Subject: Return notice

Item reference: DEP-1001
Amount: $1,250.00
Return reason: Insufficient funds

From ops@harbor.example Fri Jan 15 05:04:37 2027
Received: by mx.bank.example; Fri, 15 Jan 2027 00:04:37 -0500
From: ops@harbor.example
To: returns@bank.example
Subject: Returned item

Item reference: DEP-1002
Amount: $89.99
Return reason: Account closed

From notices@first.example Fri Jan 15 13:30:00 2027
Received: by mx.bank.example; Fri, 15 Jan 2027 08:30:00 -0500
From: notices@first.example
To: returns@bank.example
Subject: Return notice, second copy

Item reference: DEP-1001
Amount: $1,250.00
Return reason: Insufficient funds

From ops@harbor.example Tue Jan 19 14:12:45 2027
Received: by mx.bank.example; Tue, 19 Jan 2027 09:12:45 -0500
From: ops@harbor.example
To: returns@bank.example
Subject: Returned item

Item reference: DEP-1004
Amount: $621.00
Return reason: Stale date

From ops@harbor.example Tue Jan 19 15:00:00 2027
Received: by mx.bank.example; Tue, 19 Jan 2027 10:00:00 -0500
From: ops@harbor.example
To: returns@bank.example
Subject: Our new phone number

Please call 555-0100 from now on.

From ann@bank.example Tue Jan 19 16:20:00 2027
Received: by mx.bank.example; Tue, 19 Jan 2027 11:20:00 -0500
From: ann@bank.example
To: returns@bank.example
Subject: Re: Returned item

Did we get this one?

Harbor Operations wrote:
> Item reference: DEP-1005
> Amount: $275.00
> Return reason: Stop payment

From ann@bank.example Tue Jan 19 20:41:09 2027
Received: by mx.bank.example; Tue, 19 Jan 2027 15:41:09 -0500
From: ann@bank.example
To: returns@bank.example
Subject: Fwd: Return notice
MIME-Version: 1.0
Content-Type: multipart/mixed; boundary=outer

--outer

This came to me by mistake.
--outer
Content-Type: message/rfc822

Received: by mx.bank.example; Tue, 19 Jan 2027 13:05:00 -0500
From: notices@first.example
To: ann@bank.example
Subject: Return notice
MIME-Version: 1.0
Content-Type: multipart/mixed; boundary=inner

--inner

The return slip is attached.
--inner
Content-Type: text/plain
Content-Disposition: attachment; filename=slip.txt
Content-Transfer-Encoding: base64

SXRlbSByZWZlcmVuY2U6IERFUC0xMDAzCkFtb3VudDogJDQsMzAwLjUwClJldHVybiByZWFzb246
IFJlZmVyIHRvIG1ha2VyCg==
--inner--
--outer--

