# name     destination     attributes
customer   203.0.113.0/24  preference 100  path 64501 64503 64504 64511  communities 65535:0
transit-a  203.0.113.0/24  preference 100  path 64496 64497 64511
transit-b  203.0.113.0/24  preference 90   path 64498 64511

customer   2001:db8::/32   preference 100  path 64502 64502 64502
transit-a  2001:db8::/32   preference 100  path 64496 64510 64502

transit-a  10.1.0.0/16     preference 100  path 64496
