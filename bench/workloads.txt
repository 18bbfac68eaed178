# Counts the primes below r1, with a word of memory for each number.
routine sieve
  r2 = 2
next_number:
  if r2 >= r1 goto done
  r3 = [r2]
  if r3 != 0 goto skip
  r0 = r0 + 1
  r4 = r2 * r2
mark:
  if r4 >= r1 goto skip
  [r4] = r2
  r4 = r4 + r2
  goto mark
skip:
  r2 = r2 + 1
  goto next_number
done:
  return

# Adds up the Collatz steps of the numbers from r1 down to 2.
routine collatz
next_number:
  r2 = r1
step:
  r3 = r2 & 1
  if r3 == 0 goto even
  r2 = r2 * 3
  r2 = r2 + 1
  goto stepped
even:
  r2 = r2 >> 1
stepped:
  r0 = r0 + 1
  if r2 > 1 goto step
  r1 = r1 - 1
  if r1 > 1 goto next_number
  return

# An insertion sort of r1 random words.
routine sort
next_word:
  call random
  r3 = r2
shift:
  if r3 == 0 goto place
  r4 = r3 - 1
  r5 = [r4]
  if r5 <= r0 goto place
  [r3] = r5
  r3 = r4
  goto shift
place:
  [r3] = r0
  r2 = r2 + 1
  if r2 < r1 goto next_word
  return

routine random
  r0 = r0 * 6364136223846793005
  r0 = r0 + 1442695040888963407
  return

# Adds Fibonacci number r1 to r0, by plain recursion.
routine fibonacci
  if r1 < 0 goto refuse
  if r1 < 2 goto small
  r1 = r1 - 1
  call fibonacci
  r1 = r1 - 1
  call fibonacci
  r1 = r1 + 2
  return
small:
  r0 = r0 + r1
  return
refuse:
  halt
