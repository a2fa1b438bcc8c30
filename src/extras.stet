// A one-off payment beyond an order's schedule.

import time { Date }
import ./amount { Amount }

pub data Extra { amount: Amount, date: Date }
