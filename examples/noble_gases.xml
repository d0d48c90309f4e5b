<?xml version="1.0" encoding="UTF-8"?>
<assessmentItem xmlns="http://www.imsglobal.org/xsd/imsqti_v2p1"
    identifier="noble_gases" title="Noble gases" adaptive="false" timeDependent="false">
  <responseDeclaration identifier="RESPONSE" cardinality="multiple" baseType="identifier">
    <correctResponse>
      <value>He</value>
      <value>Ne</value>
      <value>Ar</value>
    </correctResponse>
    <mapping defaultValue="-1" lowerBound="0">
      <mapEntry mapKey="He" mappedValue="1"/>
      <mapEntry mapKey="Ne" mappedValue="1"/>
      <mapEntry mapKey="Ar" mappedValue="1"/>
    </mapping>
  </responseDeclaration>
  <outcomeDeclaration identifier="SCORE" cardinality="single" baseType="float" normalMaximum="3"/>
  <itemBody>
    <choiceInteraction responseIdentifier="RESPONSE" shuffle="true" maxChoices="2">
      <prompt>Which of these are noble gases?</prompt>
      <simpleChoice identifier="He">Helium</simpleChoice>
      <simpleChoice identifier="N">Nitrogen</simpleChoice>
      <simpleChoice identifier="Ne">Neon</simpleChoice>
      <simpleChoice identifier="Ar">Argon</simpleChoice>
    </choiceInteraction>
  </itemBody>
  <responseProcessing template="http://www.imsglobal.org/question/qti_v2p1/rptemplates/map_response"/>
</assessmentItem>
