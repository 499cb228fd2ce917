# Slack Budget Ledger

Keeps the worst and total negative slack of a timing run's setup and hold checks, for each endpoint and each clock.
