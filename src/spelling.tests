import server/scenarios
import ./tool { morning_log, refused, reported, run_tool }

test "a Turkish spelling of the bad lot is refused" with scenarios {
  (first, second, bad_lot, message) = each(
    ("sarı-1", "SARI-1", "SARI-1", "line 3: lot sarı-1 could be another spelling of SARI-1"),
    ("kil-1", "KİL-1", "kil-1", "line 7: lot KİL-1 could be another spelling of kil-1"),
    (
      "KİL-1",
      "ki\u{307}l-1",
      "KİL-1",
      "line 7: lot ki<U+0307>l-1 could be another spelling of KİL-1",
    ),
  )
  log = """
    silo clay
    mixer M1 keeps 0kg
    2027-01-04T06:00:00Z fill clay with 1t of {first}
    2027-01-04T06:01:00Z draw 1t from clay to M1
    2027-01-04T06:02:00Z batch B1 from M1
    2027-01-04T06:03:00Z bag 1-40 with 25kg of B1
    2027-01-04T06:04:00Z fill clay with 1t of {second}

    """
  expect run_tool("plant.log --lot {bad_lot} --mingling 0g", log) == refused(1, message)
}

test "other lots are still told apart by their exact names" with scenarios {
  log = """
    silo clay
    mixer M1 keeps 0kg
    2027-01-04T06:00:00Z fill clay with 300kg of sarı-1
    2027-01-04T06:01:00Z fill clay with 200kg of SARI-1
    2027-01-04T06:02:00Z fill clay with 500kg of KİL-20
    2027-01-04T06:03:00Z fill clay with 500kg of KİL-2
    2027-01-04T06:04:00Z draw 500kg from clay to M1
    2027-01-04T06:05:00Z batch B1 from M1
    2027-01-04T06:06:00Z bag 1-20 with 25kg of B1
    2027-01-04T06:07:00Z draw 1t from clay to M1
    2027-01-04T06:08:00Z batch B2 from M1
    2027-01-04T06:09:00Z bag 21-60 with 25kg of B2

    """
  expect run_tool("plant.log --lot KİL-2 --mingling 200kg", log) == reported("""
    Lot KİL-2, allowing 200 kg of mingling in each silo

    Verdict            Bags  Numbers
    affected             40  21-60
    possibly affected     0
    clear                20  1-20

    Batch B1: clear, unless mingling reaches 500.001 kg
      500 kg from M1 at 2027-01-04T06:05:00Z
      SARI-1  200 kg  40.0%
      sarı-1  300 kg  60.0%

    Batch B2: affected
      1000 kg from M1 at 2027-01-04T06:08:00Z
      KİL-2   500 kg  50.0%
      KİL-20  500 kg  50.0%

    Lot (kg)  Delivered  In equipment  Unbagged  Bagged  Waste
    sarı-1          300             0         0     300      0
    SARI-1          200             0         0     200      0
    KİL-20          500             0         0     500      0
    KİL-2           500             0         0     500      0
    All lots       1500             0         0    1500      0

    """)
}

// This makes the feldspar a second fill of BC-102, which would put the lot in every bag.
test "a fill of the bad lot in another spelling doesn't clear its bags" with scenarios {
  (spelling, shown) = each(
    ("bc-102", "bc-102"),
    ("BC-102\u{200b}", "BC-102<U+200B>"),
    ("BC\u{2013}102", "BC<U+2013>102"),
    ("BC-102#retested", "BC-102#retested"),
  )
  expect run_tool("--lot BC-102 --mingling 0g", input: morning_log.replace("FS-7", spelling))
    == refused(1, "line 10: lot {shown} could be another spelling of BC-102")
}
