#j–ใส๊ื#~3ษ€’๏e๑q‘ก๋0Lบý{—๙*ฒ