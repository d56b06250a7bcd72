<svg xmlns="http://www.w3.org/2000/svg" viewBox="-4 0 68 72"><path fill="#d9482b" d="M22 14Q19 3 30 3T38 14L48 17Q52 19 53 24L59 52 51 54 46 33 48 70H12L14 33 9 54 1 52 7 24Q8 19 12 17Z"/></svg>
