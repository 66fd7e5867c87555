import ./helpers { day, girl }

expect label(1999) == "1999–00"
expect first_day(2023) == day("2023-12-01").day_number()
expect last_day(2023) == day("2024-02-29").day_number()
expect first_winter(girl("2020-02-29")) == 2019
expect first_winter(girl("2020-03-01")) == 2020
expect last_winter(girl("2020-12-01")) == 2037
expect last_winter(girl("2020-12-02")) == 2038
