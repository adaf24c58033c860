# Legal Pickup Spot

A UDP server that turns a passenger's rough position into a permitted curb where they can meet
their driver.
