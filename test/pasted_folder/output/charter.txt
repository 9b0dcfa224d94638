# T

## Article 1
Members serve two years. The council meets monthly. ﻿## Article 2 Dues are ten coins.

## Article 1
Other.
