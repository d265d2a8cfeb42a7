test label_of {
  "Estimate!!Total:!!Male:!!Under 5 years" => "Male: Under 5 years"
  "Renters (2019-2023)"                    => "Renters"
  "Male: Under 5 years, 2019–2023"         => "Male: Under 5 years"
  "Male:Under 5 years"                     => "Male: Under 5 years"
  "Male:"                                  => "Male"
  "Estimate: Total: 2023"                  => "Total"
  "Estimate: 2023"                         => "Estimate"
}
