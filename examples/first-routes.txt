customer  203.0.113.0/24  preference 100  path 64501 64503 64511  communities 65535:0
transit   203.0.113.0/24  preference 100  path 64496 64511
