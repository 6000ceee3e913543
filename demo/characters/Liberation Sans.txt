# Shortened for the demo.
20-7e a0-17f 2013-2014 2018-201e 2022 20ac
