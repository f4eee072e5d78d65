# Every work, person and exhibition here is invented.

work: Harbour at Dusk
line: Ilse Marrow, Antwerp, 1888; Dr. T. Vell, Ghent, around 1903; [Galerie Orsk & Co., Paris, after 1920]; Nadia Quill, Lyon, before 1927 to 1938. Wexcombe Museum, St. Ives, c. 1955.
exhibition: 1902 | Salon des Brumes | Ilse Marrow
exhibition: 3 May 1924 to 9 June 1924 | Northern Lights | Galerie Orsk & Co.
exhibition: 1946 | Pictures Recovered | Otto Brandvold

work: Three Pears and a Key
line: Casimir Thole, Riga, 1901 to 1919; Edda Lindqvale, Malmö, 1926 to 1961; Harrowgate Trust.
exhibition: 1931 | Baltic Still Life | Jonas Ferrin

work: Woman with a Green Kite
line: (Maison Perrault-Dace, Brussels, 1911); "Henry J. Oakhollow", Boston, 1912 to around 1940. Mira Sandoval, Lima, after 1949.
exhibition: March 1948 | Air and String | Henry J. Oakhollow

work: Study of a Sleeping Hound
line: Pieter Aldwick, 1860; Madame X. Lucan Frey, Bath, 1899; Wexcombe Museum, 1930.
