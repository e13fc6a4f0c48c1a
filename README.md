# any_crc
A cyclic redundancy check (CRC) of any width from 1 to 64 bits, with any polynomial.
