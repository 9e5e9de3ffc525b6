guests,address,ceremonies
Mr. Rohan Sharma,"12 M.G. Rd, Pune","Shaadi, Reception"
Dr. (Mrs.) Laxmi Iyer & Dr. Suresh Iyer,"4 Temple Rd, Bangalore","Wedding, Reception"
Vikram Aggarwal,"B 7 Civil Lines, Jaipur",Reception
