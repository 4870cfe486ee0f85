# Truck Lane Profits

An HTTP service on Postgres that ranks a haulier's lanes and customers by profit, after charging
them for the empty driving and waiting that their loads caused.
