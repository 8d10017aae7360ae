ncols 72
nrows 48
xllcorner 0
yllcorner 0
cellsize 50
NODATA_value -9999
1800.7 1800.9 1801.2 1801.6 1802.1 1802.7 1803.4 1804.3 1805.4 1806.7 1808.3 1810.0 1812.1 1814.4 1816.9 1819.7 1822.7 1825.9 1829.3 1832.8 1836.3 1839.8 1843.2 1846.4 1849.3 1851.9 1854.1 1855.8 1856.9 1857.5 1857.5 1856.9 1855.8 1854.1 1852.0 1849.4 1846.5 1843.4 1840.1 1836.7 1833.4 1830.2 1827.2 1824.4 1822.0 1819.9 1818.2 1816.8 1815.7 1815.0 1814.4 1814.0 1813.6 1813.2 1812.8 1812.1 1811.4 1810.5 1809.5 1808.4 1807.2 1806.1 1805.0 1804.0 1803.1 1802.4 1801.8 1801.3 1800.9 1800.6 1800.4 1800.3
1800.8 1801.1 1801.5 1801.9 1802.5 1803.2 1804.1 1805.2 1806.5 1808.1 1809.9 1812.1 1814.5 1817.2 1820.3 1823.7 1827.3 1831.2 1835.2 1839.4 1843.7 1847.9 1851.9 1855.8 1859.3 1862.4 1865.0 1867.1 1868.5 1869.2 1869.2 1868.5 1867.1 1865.1 1862.5 1859.4 1855.9 1852.2 1848.2 1844.2 1840.3 1836.5 1833.0 1829.8 1827.1 1824.8 1822.9 1821.6 1820.6 1820.0 1819.6 1819.4 1819.1 1818.8 1818.3 1817.6 1816.6 1815.4 1813.9 1812.3 1810.7 1809.0 1807.4 1805.9 1804.6 1803.5 1802.6 1801.9 1801.3 1800.9 1800.6 1800.4
1801.0 1801.3 1801.7 1802.3 1803.0 1803.8 1804.9 1806.2 1807.8 1809.6 1811.8 1814.4 1817.2 1820.5 1824.2 1828.1 1832.5 1837.1 1841.9 1846.9 1851.9 1856.9 1861.8 1866.4 1870.6 1874.3 1877.4 1879.9 1881.5 1882.4 1882.4 1881.5 1879.9 1877.5 1874.4 1870.7 1866.6 1862.1 1857.5 1852.8 1848.2 1843.8 1839.7 1836.2 1833.1 1830.7 1828.8 1827.6 1826.8 1826.5 1826.5 1826.5 1826.5 1826.4 1825.9 1825.0 1823.7 1822.1 1820.0 1817.8 1815.4 1813.0 1810.7 1808.6 1806.7 1805.1 1803.8 1802.7 1801.9 1801.3 1800.9 1800.6
1801.1 1801.5 1802.0 1802.7 1803.5 1804.5 1805.8 1807.3 1809.2 1811.3 1813.9 1816.9 1820.3 1824.2 1828.4 1833.1 1838.2 1843.7 1849.3 1855.2 1861.2 1867.1 1872.8 1878.2 1883.2 1887.6 1891.3 1894.2 1896.2 1897.2 1897.2 1896.2 1894.3 1891.4 1887.7 1883.4 1878.5 1873.3 1867.9 1862.4 1857.0 1852.0 1847.5 1843.5 1840.2 1837.7 1836.0 1835.0 1834.7 1834.8 1835.3 1835.8 1836.2 1836.3 1835.9 1834.8 1833.2 1830.9 1828.2 1825.1 1821.7 1818.4 1815.1 1812.2 1809.5 1807.2 1805.4 1803.9 1802.7 1801.9 1801.2 1800.8
1801.3 1801.8 1802.4 1803.1 1804.1 1805.3 1806.7 1808.5 1810.7 1813.2 1816.2 1819.7 1823.7 1828.1 1833.1 1838.6 1844.6 1850.9 1857.5 1864.4 1871.3 1878.2 1884.9 1891.3 1897.2 1902.4 1906.8 1910.3 1912.6 1913.8 1913.8 1912.6 1910.3 1906.9 1902.6 1897.5 1891.8 1885.6 1879.3 1873.0 1866.9 1861.2 1856.1 1851.8 1848.4 1846.0 1844.5 1844.0 1844.3 1845.1 1846.3 1847.5 1848.5 1848.9 1848.6 1847.4 1845.3 1842.3 1838.6 1834.4 1829.9 1825.3 1820.8 1816.7 1813.1 1810.0 1807.4 1805.3 1803.8 1802.6 1801.7 1801.1
1801.5 1802.1 1802.7 1803.6 1804.7 1806.1 1807.8 1809.8 1812.3 1815.3 1818.7 1822.7 1827.3 1832.5 1838.2 1844.6 1851.4 1858.7 1866.4 1874.3 1882.4 1890.4 1898.2 1905.7 1912.6 1918.7 1923.9 1928.0 1930.8 1932.3 1932.3 1930.9 1928.1 1924.0 1918.9 1912.9 1906.2 1899.1 1891.8 1884.6 1877.7 1871.4 1865.8 1861.2 1857.7 1855.5 1854.5 1854.7 1855.8 1857.6 1859.8 1861.9 1863.7 1864.6 1864.5 1863.1 1860.4 1856.6 1851.7 1846.1 1840.0 1833.9 1828.0 1822.5 1817.6 1813.4 1809.9 1807.2 1805.0 1803.5 1802.3 1801.5
1801.8 1802.4 1803.1 1804.1 1805.4 1807.0 1808.9 1811.2 1814.1 1817.4 1821.4 1825.9 1831.2 1837.1 1843.7 1850.9 1858.7 1867.1 1875.8 1884.9 1894.2 1903.4 1912.5 1921.2 1929.3 1936.6 1942.8 1947.7 1951.1 1952.8 1952.8 1951.1 1947.7 1942.9 1936.8 1929.7 1921.9 1913.7 1905.4 1897.2 1889.4 1882.4 1876.3 1871.5 1868.2 1866.3 1866.0 1867.0 1869.3 1872.3 1875.8 1879.1 1881.8 1883.3 1883.4 1881.9 1878.6 1873.7 1867.4 1860.1 1852.3 1844.3 1836.5 1829.4 1823.0 1817.5 1813.0 1809.4 1806.6 1804.5 1803.0 1802.0
1802.0 1802.7 1803.5 1804.7 1806.1 1807.9 1810.0 1812.7 1815.9 1819.7 1824.2 1829.3 1835.2 1841.9 1849.3 1857.5 1866.4 1875.8 1885.8 1896.1 1906.7 1917.3 1927.8 1937.9 1947.5 1956.1 1963.5 1969.5 1973.6 1975.8 1975.8 1973.7 1969.6 1963.7 1956.4 1948.0 1938.9 1929.4 1919.8 1910.5 1901.8 1894.1 1887.7 1882.7 1879.6 1878.2 1878.8 1881.0 1884.6 1889.2 1894.1 1898.8 1902.7 1905.0 1905.4 1903.6 1899.6 1893.5 1885.6 1876.4 1866.5 1856.4 1846.5 1837.4 1829.3 1822.3 1816.6 1812.0 1808.4 1805.8 1803.8 1802.5
1802.2 1803.0 1804.0 1805.2 1806.8 1808.8 1811.2 1814.2 1817.8 1822.0 1827.0 1832.8 1839.4 1846.9 1855.2 1864.4 1874.3 1884.9 1896.1 1907.8 1919.8 1931.9 1944.0 1955.9 1967.1 1977.5 1986.5 1993.8 1998.9 2001.6 2001.6 1999.0 1993.9 1986.7 1977.9 1967.8 1957.0 1946.0 1935.0 1924.5 1914.9 1906.5 1899.6 1894.6 1891.7 1891.1 1892.6 1896.2 1901.4 1907.8 1914.5 1920.8 1925.9 1929.1 1929.9 1927.9 1923.1 1915.6 1906.0 1894.6 1882.4 1869.8 1857.7 1846.4 1836.3 1827.7 1820.5 1814.8 1810.4 1807.1 1804.8 1803.1
1802.5 1803.3 1804.4 1805.8 1807.5 1809.7 1812.4 1815.7 1819.7 1824.4 1829.9 1836.3 1843.7 1851.9 1861.2 1871.3 1882.3 1894.1 1906.6 1919.7 1933.3 1947.1 1961.1 1974.9 1988.3 2000.8 2011.9 2020.9 2027.3 2030.7 2030.7 2027.4 2021.1 2012.2 2001.3 1989.2 1976.4 1963.4 1950.8 1939.0 1928.3 1919.1 1911.9 1906.9 1904.4 1904.5 1907.2 1912.3 1919.3 1927.5 1936.1 1944.1 1950.7 1954.9 1956.1 1953.9 1948.2 1939.3 1927.7 1914.1 1899.4 1884.3 1869.6 1856.0 1843.8 1833.4 1824.8 1817.9 1812.6 1808.6 1805.8 1803.7
1802.7 1803.6 1804.8 1806.3 1808.3 1810.7 1813.6 1817.2 1821.6 1826.7 1832.8 1839.8 1847.9 1856.9 1867.0 1878.2 1890.3 1903.3 1917.2 1931.7 1946.9 1962.7 1978.8 1995.0 2011.0 2026.2 2039.8 2051.1 2059.1 2063.4 2063.4 2059.2 2051.2 2040.1 2026.7 2012.0 1996.7 1981.5 1967.0 1953.6 1941.8 1931.8 1924.2 1919.2 1917.1 1918.0 1922.0 1928.6 1937.4 1947.5 1958.1 1967.9 1976.0 1981.2 1982.8 1980.4 1973.9 1963.5 1950.0 1934.0 1916.7 1899.0 1881.8 1865.8 1851.5 1839.3 1829.1 1821.1 1814.8 1810.1 1806.8 1804.4
1802.9 1803.9 1805.2 1806.9 1809.0 1811.6 1814.8 1818.7 1823.4 1829.0 1835.6 1843.2 1851.9 1861.8 1872.8 1884.9 1898.1 1912.3 1927.5 1943.6 1960.6 1978.4 1996.9 2015.9 2034.9 2053.3 2070.1 2084.1 2094.2 2099.6 2099.6 2094.3 2084.3 2070.5 2054.0 2036.1 2017.8 2000.0 1983.4 1968.2 1955.1 1944.3 1936.2 1931.1 1929.4 1931.1 1936.2 1944.3 1954.9 1966.9 1979.4 1991.0 2000.4 2006.6 2008.6 2006.0 1998.7 1986.9 1971.5 1953.3 1933.5 1913.2 1893.6 1875.2 1858.9 1844.9 1833.4 1824.1 1817.0 1811.6 1807.7 1805.0
1803.1 1804.2 1805.6 1807.4 1809.6 1812.4 1815.9 1820.1 1825.2 1831.2 1838.2 1846.4 1855.8 1866.4 1878.2 1891.2 1905.4 1920.8 1937.3 1955.0 1973.8 1993.9 2015.0 2037.1 2059.6 2081.7 2102.1 2119.3 2131.9 2138.6 2138.6 2132.0 2119.6 2102.5 2082.5 2060.9 2039.3 2018.5 1999.4 1982.4 1967.8 1956.1 1947.5 1942.3 1940.8 1943.2 1949.3 1958.8 1970.8 1984.6 1998.7 2011.8 2022.6 2029.6 2032.0 2029.2 2021.1 2008.1 1990.9 1970.7 1948.7 1926.1 1904.2 1883.8 1865.6 1850.0 1837.1 1826.8 1818.9 1812.9 1808.6 1805.6
1803.3 1804.5 1806.0 1807.9 1810.2 1813.2 1816.9 1821.4 1826.7 1833.1 1840.6 1849.3 1859.3 1870.6 1883.1 1897.0 1912.2 1928.7 1946.5 1965.7 1986.3 2008.6 2032.6 2057.9 2084.2 2110.2 2134.6 2155.4 2170.6 2178.7 2178.7 2170.7 2155.6 2135.1 2111.0 2085.6 2060.3 2036.4 2014.7 1995.6 1979.6 1966.8 1957.6 1952.2 1950.8 1953.7 1960.5 1971.0 1984.3 1999.4 2014.8 2029.2 2040.9 2048.7 2051.4 2048.4 2039.6 2025.5 2006.9 1985.0 1961.2 1936.7 1913.0 1890.9 1871.2 1854.3 1840.3 1829.1 1820.5 1814.0 1809.3 1806.1
1803.5 1804.7 1806.3 1808.3 1810.8 1813.9 1817.8 1822.5 1828.1 1834.9 1842.8 1851.9 1862.4 1874.3 1887.5 1902.2 1918.2 1935.7 1954.6 1975.2 1997.6 2022.1 2048.7 2077.3 2107.3 2137.3 2165.7 2190.0 2207.9 2217.4 2217.4 2208.0 2190.2 2166.1 2138.2 2108.7 2079.8 2052.7 2028.5 2007.4 1989.9 1976.1 1966.2 1960.4 1959.0 1962.0 1969.2 1980.3 1994.4 2010.3 2026.7 2041.9 2054.3 2062.4 2065.3 2062.1 2052.9 2038.1 2018.4 1995.3 1970.1 1944.3 1919.2 1895.9 1875.1 1857.3 1842.5 1830.7 1821.6 1814.8 1809.9 1806.4
1803.7 1804.9 1806.5 1808.6 1811.2 1814.5 1818.5 1823.4 1829.3 1836.3 1844.6 1854.1 1865.0 1877.4 1891.2 1906.5 1923.2 1941.5 1961.5 1983.3 2007.3 2033.6 2062.6 2094.1 2127.3 2161.0 2192.9 2220.4 2240.7 2251.6 2251.6 2240.9 2220.7 2193.4 2161.9 2128.9 2096.6 2066.7 2040.2 2017.3 1998.4 1983.6 1972.9 1966.6 1964.8 1967.7 1974.9 1986.1 2000.4 2016.7 2033.4 2048.9 2061.5 2069.9 2072.7 2069.5 2060.0 2044.7 2024.5 2000.7 1974.8 1948.3 1922.5 1898.6 1877.2 1858.9 1843.7 1831.6 1822.2 1815.2 1810.1 1806.6
1803.8 1805.1 1806.7 1808.9 1811.6 1814.9 1819.1 1824.2 1830.2 1837.5 1845.9 1855.8 1867.0 1879.8 1894.0 1909.8 1927.2 1946.1 1966.9 1989.6 2014.7 2042.5 2073.3 2107.0 2142.9 2179.3 2213.9 2243.9 2266.0 2277.9 2277.9 2266.2 2244.1 2214.4 2180.1 2144.4 2109.6 2077.5 2049.1 2024.8 2004.7 1988.9 1977.4 1970.5 1968.2 1970.5 1977.3 1988.1 2002.1 2018.1 2034.5 2049.8 2062.3 2070.5 2073.2 2069.8 2060.2 2044.9 2024.6 2000.8 1974.9 1948.4 1922.6 1898.6 1877.2 1858.9 1843.7 1831.6 1822.2 1815.2 1810.1 1806.6
1803.8 1805.2 1806.9 1809.1 1811.8 1815.3 1819.5 1824.6 1830.9 1838.2 1846.9 1856.9 1868.4 1881.4 1896.0 1912.2 1929.9 1949.4 1970.7 1994.2 2020.1 2048.9 2080.8 2115.6 2152.6 2190.3 2226.4 2257.9 2281.1 2293.5 2293.5 2281.2 2258.2 2227.1 2191.3 2153.9 2117.6 2084.2 2054.7 2029.4 2008.5 1991.9 1979.7 1972.0 1968.9 1970.4 1976.4 1986.3 1999.4 2014.4 2030.0 2044.6 2056.4 2064.1 2066.6 2063.2 2053.7 2038.7 2018.9 1995.6 1970.4 1944.5 1919.4 1896.0 1875.2 1857.3 1842.6 1830.7 1821.6 1814.8 1809.9 1806.4
1803.9 1805.2 1807.0 1809.2 1811.9 1815.4 1819.7 1824.9 1831.2 1838.6 1847.4 1857.5 1869.1 1882.3 1897.0 1913.4 1931.4 1951.2 1973.0 1997.0 2023.6 2053.2 2085.8 2121.4 2158.9 2196.8 2232.4 2263.0 2285.3 2297.0 2296.6 2284.3 2261.4 2230.2 2194.2 2156.7 2120.2 2086.5 2056.7 2031.0 2009.6 1992.5 1979.6 1971.1 1967.0 1967.5 1972.2 1980.8 1992.5 2006.1 2020.3 2033.6 2044.5 2051.5 2053.5 2050.1 2040.9 2026.5 2007.7 1985.6 1961.6 1937.0 1913.2 1891.0 1871.3 1854.3 1840.3 1829.1 1820.5 1814.0 1809.4 1806.1
1803.9 1805.2 1807.0 1809.2 1811.9 1815.4 1819.7 1824.9 1831.2 1838.6 1847.4 1857.5 1869.1 1882.3 1897.1 1913.5 1931.6 1951.6 1973.6 1998.0 2025.1 2055.2 2088.5 2124.5 2162.3 2200.1 2235.1 2264.5 2285.2 2295.0 2292.8 2278.9 2255.2 2224.1 2189.0 2152.5 2117.1 2084.3 2055.0 2029.5 2008.1 1990.6 1977.2 1967.9 1962.8 1962.0 1965.2 1972.1 1981.9 1993.7 2006.2 2017.9 2027.4 2033.4 2035.0 2031.5 2022.9 2009.4 1991.9 1971.4 1949.2 1926.5 1904.5 1884.0 1865.8 1850.2 1837.2 1826.9 1818.9 1813.0 1808.6 1805.6
1803.8 1805.2 1806.9 1809.1 1811.8 1815.3 1819.5 1824.6 1830.9 1838.2 1846.9 1856.9 1868.5 1881.5 1896.2 1912.5 1930.5 1950.5 1972.6 1997.1 2024.5 2055.0 2088.7 2125.0 2162.8 2200.2 2234.4 2262.4 2281.4 2289.3 2285.3 2270.1 2245.6 2214.4 2179.7 2144.1 2109.9 2078.2 2049.9 2025.2 2004.1 1986.6 1972.8 1962.7 1956.5 1954.3 1955.9 1960.8 1968.6 1978.2 1988.6 1998.4 2006.4 2011.3 2012.3 2008.9 2000.9 1988.6 1972.7 1954.2 1934.2 1913.7 1893.9 1875.5 1859.1 1845.1 1833.4 1824.2 1817.0 1811.6 1807.8 1805.0
1803.8 1805.1 1806.7 1808.9 1811.6 1814.9 1819.1 1824.2 1830.2 1837.5 1845.9 1855.8 1867.1 1879.9 1894.3 1910.3 1928.2 1947.9 1969.9 1994.5 2021.9 2052.6 2086.5 2122.9 2160.5 2197.2 2230.3 2256.8 2273.9 2279.9 2274.3 2257.9 2232.8 2201.8 2167.7 2133.3 2100.2 2069.8 2042.6 2018.6 1998.0 1980.6 1966.5 1955.8 1948.6 1945.0 1944.8 1947.8 1953.3 1960.7 1968.8 1976.6 1982.9 1986.6 1987.1 1983.7 1976.4 1965.5 1951.4 1935.1 1917.5 1899.6 1882.2 1866.1 1851.7 1839.4 1829.2 1821.1 1814.9 1810.2 1806.8 1804.4
1803.7 1804.9 1806.5 1808.6 1811.2 1814.5 1818.5 1823.4 1829.3 1836.3 1844.6 1854.1 1865.1 1877.5 1891.5 1907.2 1924.6 1944.1 1965.8 1990.2 2017.6 2048.2 2082.0 2118.2 2155.4 2191.3 2223.1 2247.8 2263.1 2267.2 2260.0 2242.5 2217.1 2186.4 2153.2 2120.0 2088.4 2059.4 2033.3 2010.3 1990.2 1973.0 1958.8 1947.5 1939.4 1934.5 1932.6 1933.6 1937.0 1942.1 1948.0 1953.8 1958.4 1961.0 1960.9 1957.6 1951.1 1941.5 1929.4 1915.3 1900.2 1884.9 1870.1 1856.3 1844.1 1833.6 1824.9 1818.0 1812.7 1808.7 1805.8 1803.7
1803.5 1804.7 1806.3 1808.3 1810.8 1813.9 1817.8 1822.5 1828.1 1834.9 1842.8 1852.0 1862.5 1874.5 1888.0 1903.1 1920.0 1939.0 1960.3 1984.3 2011.5 2042.0 2075.6 2111.4 2147.8 2182.6 2212.9 2235.8 2249.1 2251.3 2242.6 2224.3 2198.7 2168.5 2136.5 2104.7 2074.6 2047.1 2022.4 2000.4 1981.0 1964.2 1949.9 1938.3 1929.4 1923.3 1920.0 1919.2 1920.6 1923.5 1927.3 1931.1 1934.2 1935.7 1935.0 1931.9 1926.2 1918.0 1907.7 1895.9 1883.3 1870.5 1858.2 1846.7 1836.6 1827.9 1820.7 1814.9 1810.5 1807.2 1804.8 1803.1
1803.3 1804.5 1806.0 1807.9 1810.2 1813.2 1816.9 1821.4 1826.7 1833.1 1840.7 1849.4 1859.4 1870.8 1883.7 1898.2 1914.5 1932.9 1953.6 1977.2 2004.0 2034.2 2067.3 2102.5 2138.1 2171.6 2200.2 2221.1 2232.3 2232.8 2222.7 2203.7 2178.1 2148.6 2117.8 2087.6 2059.2 2033.3 2009.9 1989.1 1970.6 1954.3 1940.2 1928.4 1919.0 1912.0 1907.4 1905.0 1904.6 1905.7 1907.6 1909.7 1911.3 1911.9 1910.8 1907.8 1902.8 1895.9 1887.4 1877.8 1867.5 1857.1 1847.0 1837.8 1829.5 1822.5 1816.7 1812.1 1808.5 1805.8 1803.9 1802.5
1803.1 1804.2 1805.6 1807.4 1809.6 1812.4 1815.9 1820.1 1825.2 1831.2 1838.3 1846.5 1855.9 1866.7 1878.9 1892.7 1908.3 1925.9 1946.1 1969.1 1995.4 2025.0 2057.5 2092.0 2126.4 2158.4 2185.2 2204.1 2213.3 2211.9 2200.6 2181.1 2155.7 2127.1 2097.6 2069.0 2042.4 2018.2 1996.4 1976.8 1959.3 1943.7 1930.0 1918.2 1908.4 1900.8 1895.2 1891.6 1889.8 1889.2 1889.5 1890.2 1890.6 1890.3 1888.9 1886.1 1881.8 1876.1 1869.2 1861.5 1853.3 1845.0 1837.1 1829.8 1823.3 1817.7 1813.1 1809.5 1806.7 1804.6 1803.0 1802.0
1802.9 1803.9 1805.2 1806.9 1809.0 1811.6 1814.8 1818.7 1823.4 1829.0 1835.6 1843.3 1852.1 1862.2 1873.6 1886.6 1901.4 1918.3 1937.7 1960.1 1985.8 2014.8 2046.6 2080.1 2113.2 2143.6 2168.4 2185.2 2192.3 2189.3 2176.8 2156.9 2131.9 2104.3 2076.3 2049.5 2024.7 2002.2 1981.9 1963.7 1947.3 1932.5 1919.4 1907.8 1898.0 1890.0 1883.8 1879.3 1876.3 1874.5 1873.6 1873.0 1872.5 1871.6 1869.9 1867.3 1863.7 1859.0 1853.5 1847.5 1841.1 1834.6 1828.5 1822.9 1817.9 1813.6 1810.1 1807.3 1805.1 1803.5 1802.3 1801.5
1802.7 1803.6 1804.8 1806.3 1808.3 1810.7 1813.6 1817.2 1821.6 1826.8 1832.8 1839.9 1848.1 1857.4 1868.1 1880.3 1894.2 1910.3 1928.9 1950.6 1975.6 2003.9 2034.9 2067.2 2099.0 2127.5 2150.3 2164.9 2170.0 2165.3 2151.9 2131.7 2107.1 2080.7 2054.3 2029.2 2006.3 1985.6 1967.0 1950.2 1935.0 1921.1 1908.7 1897.6 1888.0 1879.9 1873.3 1868.2 1864.4 1861.7 1859.8 1858.4 1857.2 1855.8 1854.0 1851.6 1848.5 1844.8 1840.5 1835.8 1830.9 1826.0 1821.4 1817.1 1813.4 1810.2 1807.5 1805.4 1803.8 1802.6 1801.7 1801.1
1802.5 1803.3 1804.4 1805.8 1807.5 1809.7 1812.4 1815.7 1819.7 1824.4 1830.0 1836.4 1843.9 1852.5 1862.4 1873.7 1886.8 1902.0 1919.9 1940.8 1965.1 1992.6 2022.6 2053.7 2083.9 2110.6 2131.2 2143.6 2146.7 2140.5 2126.3 2105.9 2082.0 2056.7 2031.9 2008.8 1987.7 1968.8 1951.8 1936.5 1922.5 1909.7 1898.1 1887.6 1878.4 1870.4 1863.8 1858.3 1854.1 1850.8 1848.3 1846.3 1844.6 1842.9 1841.1 1838.9 1836.3 1833.3 1829.9 1826.4 1822.7 1819.1 1815.6 1812.5 1809.8 1807.4 1805.5 1804.0 1802.8 1801.9 1801.3 1800.8
1802.2 1803.0 1804.0 1805.2 1806.8 1808.8 1811.2 1814.2 1817.8 1822.1 1827.1 1832.9 1839.7 1847.6 1856.6 1867.1 1879.3 1893.7 1910.8 1931.0 1954.5 1981.1 2010.1 2039.9 2068.5 2093.2 2111.6 2121.8 2123.0 2115.4 2100.4 2080.1 2056.9 2032.9 2009.8 1988.4 1969.2 1952.0 1936.7 1922.8 1910.2 1898.5 1887.8 1878.1 1869.4 1861.8 1855.2 1849.8 1845.3 1841.7 1838.9 1836.5 1834.5 1832.7 1830.8 1828.9 1826.7 1824.3 1821.7 1819.0 1816.3 1813.7 1811.2 1808.9 1807.0 1805.3 1803.9 1802.8 1802.0 1801.4 1800.9 1800.6
1802.0 1802.7 1803.5 1804.7 1806.1 1807.9 1810.0 1812.7 1815.9 1819.7 1824.2 1829.5 1835.6 1842.7 1850.9 1860.6 1872.0 1885.6 1901.9 1921.4 1944.1 1969.9 1997.8 2026.2 2053.0 2075.6 2091.8 2099.9 2099.2 2090.4 2074.8 2054.6 2032.2 2009.5 1988.0 1968.5 1951.1 1935.7 1921.9 1909.5 1898.1 1887.6 1877.9 1869.0 1861.0 1853.8 1847.6 1842.3 1837.9 1834.2 1831.2 1828.7 1826.6 1824.7 1823.0 1821.2 1819.4 1817.5 1815.5 1813.5 1811.5 1809.6 1807.8 1806.3 1804.9 1803.7 1802.7 1802.0 1801.4 1800.9 1800.6 1800.4
1801.8 1802.4 1803.1 1804.1 1805.4 1807.0 1808.9 1811.2 1814.1 1817.5 1821.4 1826.1 1831.6 1838.0 1845.4 1854.3 1865.0 1877.8 1893.4 1912.1 1934.1 1959.0 1985.7 2012.7 2037.7 2058.3 2072.3 2078.3 2075.9 2065.8 2049.7 2029.8 2008.3 1987.0 1967.1 1949.3 1933.6 1919.9 1907.7 1896.7 1886.6 1877.2 1868.5 1860.5 1853.2 1846.6 1840.9 1835.9 1831.6 1828.1 1825.1 1822.6 1820.5 1818.7 1817.0 1815.5 1813.9 1812.4 1810.9 1809.4 1808.0 1806.6 1805.4 1804.3 1803.3 1802.5 1801.9 1801.3 1800.9 1800.6 1800.4 1800.3
1801.5 1802.1 1802.7 1803.6 1804.7 1806.1 1807.8 1809.8 1812.3 1815.3 1818.8 1822.9 1827.8 1833.5 1840.3 1848.4 1858.3 1870.5 1885.4 1903.4 1924.7 1948.6 1974.2 1999.7 2022.9 2041.4 2053.2 2057.2 2053.2 2042.1 2025.7 2006.1 1985.5 1965.5 1947.3 1931.1 1917.1 1904.9 1894.2 1884.5 1875.6 1867.4 1859.7 1852.6 1846.1 1840.2 1834.9 1830.4 1826.4 1823.1 1820.2 1817.9 1815.9 1814.1 1812.6 1811.2 1810.0 1808.8 1807.6 1806.5 1805.5 1804.5 1803.7 1802.9 1802.2 1801.7 1801.2 1800.9 1800.6 1800.4 1800.3 1800.2
1801.3 1801.8 1802.4 1803.1 1804.1 1805.3 1806.7 1808.5 1810.7 1813.3 1816.3 1819.9 1824.2 1829.3 1835.4 1842.9 1852.2 1863.7 1878.0 1895.5 1916.0 1939.0 1963.5 1987.5 2008.8 2025.2 2034.9 2037.0 2031.4 2019.4 2002.8 1983.6 1964.0 1945.4 1928.7 1914.1 1901.7 1891.0 1881.6 1873.2 1865.4 1858.3 1851.6 1845.3 1839.6 1834.4 1829.7 1825.6 1822.0 1819.0 1816.4 1814.2 1812.3 1810.8 1809.4 1808.2 1807.2 1806.2 1805.3 1804.5 1803.7 1803.1 1802.4 1801.9 1801.5 1801.1 1800.8 1800.6 1800.4 1800.3 1800.2 1800.1
1801.1 1801.5 1802.0 1802.7 1803.5 1804.5 1805.8 1807.3 1809.2 1811.4 1814.0 1817.2 1820.9 1825.5 1831.0 1837.9 1846.6 1857.6 1871.4 1888.2 1908.1 1930.3 1953.6 1976.0 1995.5 2009.9 2017.6 2017.8 2010.8 1998.0 1981.3 1962.7 1944.0 1926.7 1911.5 1898.5 1887.5 1878.1 1870.0 1862.7 1856.1 1849.9 1844.1 1838.7 1833.7 1829.2 1825.1 1821.5 1818.3 1815.6 1813.3 1811.3 1809.7 1808.3 1807.1 1806.0 1805.2 1804.4 1803.7 1803.1 1802.5 1802.0 1801.6 1801.3 1801.0 1800.7 1800.5 1800.4 1800.3 1800.2 1800.1 1800.1
1801.0 1801.3 1801.7 1802.3 1803.0 1803.8 1804.9 1806.2 1807.8 1809.7 1812.0 1814.7 1818.0 1822.0 1827.0 1833.4 1841.7 1852.2 1865.5 1881.9 1901.1 1922.4 1944.5 1965.5 1983.2 1995.5 2001.2 1999.7 1991.5 1978.1 1961.4 1943.3 1925.7 1909.7 1895.8 1884.2 1874.5 1866.4 1859.5 1853.3 1847.6 1842.3 1837.4 1832.8 1828.5 1824.6 1821.1 1818.0 1815.2 1812.8 1810.8 1809.1 1807.6 1806.4 1805.4 1804.5 1803.8 1803.1 1802.6 1802.1 1801.7 1801.4 1801.1 1800.8 1800.6 1800.5 1800.3 1800.2 1800.2 1800.1 1800.1 1800.1
1800.8 1801.1 1801.5 1801.9 1802.5 1803.2 1804.1 1805.2 1806.6 1808.2 1810.1 1812.4 1815.3 1818.8 1823.3 1829.2 1837.0 1847.2 1860.2 1876.3 1895.1 1915.7 1936.7 1955.9 1971.8 1982.2 1986.0 1982.9 1973.6 1959.7 1943.1 1925.6 1909.0 1894.2 1881.7 1871.4 1862.9 1856.0 1850.0 1844.8 1840.0 1835.5 1831.4 1827.5 1823.9 1820.6 1817.6 1814.9 1812.6 1810.5 1808.8 1807.3 1806.0 1805.0 1804.1 1803.4 1802.8 1802.3 1801.8 1801.5 1801.2 1800.9 1800.7 1800.6 1800.4 1800.3 1800.2 1800.2 1800.1 1800.1 1800.1 1800.0
1800.7 1800.9 1801.2 1801.6 1802.1 1802.7 1803.4 1804.4 1805.5 1806.8 1808.4 1810.4 1812.8 1815.9 1819.9 1825.3 1832.4 1842.0 1854.3 1869.7 1887.8 1907.7 1928.0 1946.6 1961.3 1970.3 1972.4 1967.7 1957.1 1942.8 1926.4 1909.7 1894.0 1880.4 1869.1 1860.0 1852.6 1846.7 1841.7 1837.3 1833.3 1829.6 1826.1 1822.8 1819.8 1817.1 1814.5 1812.3 1810.3 1808.6 1807.1 1805.9 1804.8 1803.9 1803.2 1802.6 1802.1 1801.7 1801.3 1801.1 1800.8 1800.6 1800.5 1800.4 1800.3 1800.2 1800.1 1800.1 1800.1 1800.0 1800.0 1800.0
1800.6 1800.8 1801.0 1801.3 1801.7 1802.2 1802.8 1803.6 1804.5 1805.6 1807.0 1808.6 1810.7 1813.3 1816.8 1821.5 1827.9 1836.5 1847.8 1861.9 1878.6 1897.0 1915.8 1933.0 1946.5 1954.7 1956.5 1951.8 1941.6 1927.6 1911.6 1895.5 1880.8 1868.2 1858.0 1850.0 1843.7 1838.6 1834.4 1830.7 1827.4 1824.3 1821.5 1818.8 1816.3 1814.0 1811.9 1810.1 1808.4 1807.0 1805.8 1804.7 1803.8 1803.1 1802.5 1802.0 1801.6 1801.3 1801.0 1800.8 1800.6 1800.5 1800.3 1800.3 1800.2 1800.1 1800.1 1800.1 1800.0 1800.0 1800.0 1800.0
1800.5 1800.6 1800.8 1801.1 1801.4 1801.8 1802.3 1802.9 1803.7 1804.6 1805.7 1807.0 1808.7 1811.0 1813.9 1817.9 1823.5 1831.0 1840.8 1853.2 1867.9 1884.2 1900.8 1916.0 1927.9 1935.0 1936.5 1932.2 1923.0 1910.4 1896.1 1881.8 1868.6 1857.5 1848.4 1841.4 1835.9 1831.6 1828.1 1825.0 1822.3 1819.8 1817.5 1815.3 1813.3 1811.4 1809.7 1808.2 1806.8 1805.7 1804.6 1803.8 1803.1 1802.5 1802.0 1801.5 1801.2 1801.0 1800.7 1800.6 1800.4 1800.3 1800.2 1800.2 1800.1 1800.1 1800.1 1800.0 1800.0 1800.0 1800.0 1800.0
1800.4 1800.5 1800.7 1800.9 1801.1 1801.5 1801.9 1802.4 1803.0 1803.7 1804.6 1805.7 1807.1 1808.9 1811.3 1814.7 1819.3 1825.5 1833.8 1844.2 1856.5 1870.2 1884.2 1896.9 1907.0 1912.9 1914.1 1910.4 1902.6 1891.9 1879.8 1867.7 1856.6 1847.2 1839.6 1833.7 1829.2 1825.6 1822.7 1820.2 1818.0 1816.0 1814.1 1812.3 1810.7 1809.2 1807.8 1806.6 1805.5 1804.5 1803.7 1803.0 1802.4 1801.9 1801.5 1801.2 1800.9 1800.7 1800.6 1800.4 1800.3 1800.2 1800.2 1800.1 1800.1 1800.1 1800.0 1800.0 1800.0 1800.0 1800.0 1800.0
1800.3 1800.4 1800.5 1800.7 1800.9 1801.2 1801.5 1801.9 1802.4 1803.0 1803.7 1804.5 1805.7 1807.1 1809.1 1811.7 1815.4 1820.4 1827.0 1835.4 1845.2 1856.2 1867.4 1877.6 1885.6 1890.4 1891.3 1888.4 1882.1 1873.6 1863.9 1854.2 1845.3 1837.8 1831.7 1826.9 1823.3 1820.4 1818.1 1816.2 1814.4 1812.8 1811.3 1809.9 1808.5 1807.3 1806.2 1805.2 1804.4 1803.6 1803.0 1802.4 1801.9 1801.5 1801.2 1800.9 1800.7 1800.6 1800.4 1800.3 1800.2 1800.2 1800.1 1800.1 1800.1 1800.0 1800.0 1800.0 1800.0 1800.0 1800.0 1800.0
1800.2 1800.3 1800.4 1800.5 1800.7 1800.9 1801.2 1801.5 1801.9 1802.3 1802.9 1803.6 1804.5 1805.6 1807.1 1809.2 1812.0 1815.8 1820.9 1827.3 1834.8 1843.1 1851.7 1859.4 1865.6 1869.2 1870.0 1867.8 1863.0 1856.5 1849.2 1841.8 1835.1 1829.4 1824.7 1821.1 1818.3 1816.1 1814.3 1812.8 1811.4 1810.1 1808.9 1807.8 1806.8 1805.8 1804.9 1804.1 1803.5 1802.8 1802.3 1801.9 1801.5 1801.2 1800.9 1800.7 1800.6 1800.4 1800.3 1800.2 1800.2 1800.1 1800.1 1800.1 1800.1 1800.0 1800.0 1800.0 1800.0 1800.0 1800.0 1800.0
1800.2 1800.2 1800.3 1800.4 1800.6 1800.7 1800.9 1801.2 1801.5 1801.8 1802.3 1802.8 1803.5 1804.3 1805.5 1807.0 1809.1 1811.9 1815.6 1820.3 1825.8 1831.8 1838.0 1843.6 1848.1 1850.8 1851.4 1849.8 1846.5 1841.8 1836.6 1831.3 1826.4 1822.3 1818.9 1816.3 1814.2 1812.5 1811.2 1810.0 1808.9 1807.9 1807.0 1806.1 1805.3 1804.5 1803.9 1803.2 1802.7 1802.2 1801.8 1801.5 1801.2 1800.9 1800.7 1800.6 1800.4 1800.3 1800.3 1800.2 1800.1 1800.1 1800.1 1800.1 1800.0 1800.0 1800.0 1800.0 1800.0 1800.0 1800.0 1800.0
1800.1 1800.2 1800.3 1800.3 1800.4 1800.6 1800.7 1800.9 1801.1 1801.4 1801.8 1802.2 1802.7 1803.3 1804.1 1805.3 1806.8 1808.8 1811.4 1814.6 1818.4 1822.6 1826.9 1830.8 1833.9 1835.8 1836.2 1835.2 1833.0 1829.8 1826.3 1822.7 1819.4 1816.5 1814.2 1812.3 1810.8 1809.6 1808.6 1807.7 1806.9 1806.1 1805.4 1804.7 1804.1 1803.5 1803.0 1802.5 1802.1 1801.7 1801.4 1801.1 1800.9 1800.7 1800.6 1800.4 1800.3 1800.3 1800.2 1800.1 1800.1 1800.1 1800.1 1800.0 1800.0 1800.0 1800.0 1800.0 1800.0 1800.0 1800.0 1800.0
1800.1 1800.1 1800.2 1800.3 1800.3 1800.4 1800.5 1800.7 1800.9 1801.1 1801.3 1801.6 1802.0 1802.5 1803.1 1803.9 1804.9 1806.3 1808.1 1810.2 1812.7 1815.5 1818.4 1821.0 1823.0 1824.3 1824.6 1824.0 1822.6 1820.6 1818.3 1816.0 1813.9 1812.0 1810.4 1809.2 1808.1 1807.3 1806.6 1805.9 1805.3 1804.7 1804.1 1803.6 1803.1 1802.7 1802.3 1801.9 1801.6 1801.3 1801.1 1800.9 1800.7 1800.5 1800.4 1800.3 1800.3 1800.2 1800.1 1800.1 1800.1 1800.1 1800.0 1800.0 1800.0 1800.0 1800.0 1800.0 1800.0 1800.0 1800.0 1800.0
1800.1 1800.1 1800.1 1800.2 1800.3 1800.3 1800.4 1800.5 1800.7 1800.8 1801.0 1801.2 1801.5 1801.9 1802.3 1802.8 1803.5 1804.5 1805.6 1807.0 1808.6 1810.4 1812.2 1813.8 1815.2 1816.0 1816.3 1815.9 1815.1 1813.9 1812.5 1811.1 1809.8 1808.6 1807.6 1806.8 1806.1 1805.5 1804.9 1804.5 1804.0 1803.6 1803.1 1802.8 1802.4 1802.0 1801.7 1801.5 1801.2 1801.0 1800.8 1800.7 1800.5 1800.4 1800.3 1800.3 1800.2 1800.1 1800.1 1800.1 1800.1 1800.0 1800.0 1800.0 1800.0 1800.0 1800.0 1800.0 1800.0 1800.0 1800.0 1800.0
1800.1 1800.1 1800.1 1800.1 1800.2 1800.2 1800.3 1800.4 1800.5 1800.6 1800.8 1800.9 1801.1 1801.4 1801.7 1802.1 1802.5 1803.1 1803.8 1804.7 1805.7 1806.8 1807.9 1808.9 1809.8 1810.3 1810.5 1810.3 1809.9 1809.2 1808.4 1807.6 1806.8 1806.1 1805.5 1804.9 1804.5 1804.1 1803.7 1803.3 1803.0 1802.7 1802.4 1802.1 1801.8 1801.5 1801.3 1801.1 1800.9 1800.8 1800.6 1800.5 1800.4 1800.3 1800.2 1800.2 1800.1 1800.1 1800.1 1800.1 1800.0 1800.0 1800.0 1800.0 1800.0 1800.0 1800.0 1800.0 1800.0 1800.0 1800.0 1800.0
