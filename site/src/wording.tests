expect [0, 1, 999, 1000, 1049, 1050, 1960, 99_949, 99_950, 1_234_500].map(volume).join(", ")
  == "0 GB, 1 MB, 999 MB, 1 GB, 1 GB, 1.1 GB, 2 GB, 99.9 GB, 100 GB, 1,235 GB"

expect gigabytes(49) == "<0.1" and gigabytes(50) == "0.1"
expect dollars(1234.05) == "$1,234.05" and dollars(-0.07) == "−$0.07"
expect signed_dollars(3.00) == "+$3.00" and signed_dollars(0.00) == "$0.00"
expect verdict(2.00) == "Saves $2.00" and verdict(-2.00) == "Costs $2.00 more"
expect verdict(0.00) == "Costs the same"
