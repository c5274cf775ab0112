import ./mend { Mended, mend }

fn untouched(email: Str) -> Mended { Mended { text: email.bytes, has_repairs: false, notes: [] } }

test "the rows of an unpadded table aren't joined in pairs" {
  email = """
    > | Order | Region | Tax |
    > |---|---|---|
    > | A1001 | us-east-2 | 108.20 |
    > | A1002 | us-east-2 | 22.13 |
    > | A1003 | eu-west-1 | 873.94 |
    > | A1004 | eu-west-1 | 6,939.20 |

    And the other export:

    Qty|Price|Total
    12|354.69|3,615.36
    250|471.48|9,669.00
    12|616.59|1,970.35
    1|37.30|1,036.54

    """
  expect mend(email) == untouched(email)
}
