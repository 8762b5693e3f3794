publication_title	print_identifier	online_identifier	date_first_issue_online	num_first_vol_online	num_first_issue_online	date_last_issue_online	num_last_vol_online	num_last_issue_online	embargo_info	coverage_depth
Pond Life	1234-5679		2025							fulltext
River Studies										fulltext
Pond Life	1234-5679		2024							abstracts
