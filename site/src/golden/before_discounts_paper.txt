Marlow Studio March 1, 2027 Quote for Ostra Coffee Roasters A new brand and website Included in Standard Discovery workshop A day together on your story, audience and goals. $1,200.00 Identity system Logo, type, color and illustration, as one family. $5,200.00 Brand guidelines A handbook for your team and your printers. $1,400.00 Project management10% of $12,400.00 One contact, a shared plan and a weekly check-in. $1,240.00 Chosen extras Multi-page sitein place of One-page site Up to eight pages and a journal that you edit yourself. $4,600.00 Rush delivery15% of $12,400.00 Finished in five weeks in place of ten. $1,860.00 Total $15,500.00 Declined extras, not part of this quote Online shop $3,800 Subscriptions $1,500 Stock images $450 Photography $1,600 Packaging $2,200 Launch film $2,900 Valid for 30 days. Half is due at the start and half on delivery. Prices exclude tax. Accepted by Date
