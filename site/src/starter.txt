# Reword a notice, and watch the sheet count.

[notice]
.
* Changes to our deliveries
From 1 May our vans will call on Tuesdays and
Fridays. Please order by noon on the day before.

[overdue notice]
.
! Your account is overdue
We haven't yet received last month's {opening}.
If you have already paid, thank you.

[page]
lines = 54
width = 64
sides = 2
columns = 6 5 * >9 >10

[first header]
^ Harrow & Finch >> Statement
Wholesale provisions >> 1 to 31 March
.
* {customer} >> Account {account}
{street}
{town}
.
! | Date | Ref | Goods | Amount | Balance
| | | Opening balance | | {opening}

[header]
* Harrow & Finch >> {customer}, {account}
.
! | Date | Ref | Goods | Amount | Balance

[brought forward]
* | | | Brought forward | | {balance}

[group]
.
* {group}

[group continued]
.
* {group}, continued

[row]
| {date}|{reference}|{description}|{amount}|{balance}

[subtotal]
* | | | {group} total | {subtotal}

[carried forward]
---
* | | | Carried forward | | {balance}

[footer]
.
~~~
^ To pay >> {closing}
Please return this slip by 30 April. >> {account}
Sort code 00-12-34, account 00567890

[page footer]
.
Harrow & Finch Ltd >> Page {page} of {pages}
