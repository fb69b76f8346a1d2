# Warehouse Backfill Console

A TCP console that shows which daily and monthly tables a data correction spoils, and then guides an analyst through the rebuild.

    stet build
    tmp/main --port 7000 --data data
