<svg xmlns="http://www.w3.org/2000/svg" viewBox="-20 -5 140 110"><path fill="#b8501e" d="M28 0H72Q60 10 63 22C68 34 92 38 92 58Q92 80 70 100H30Q8 80 8 58C8 38 32 34 37 22Q40 10 28 0Z"/></svg>
